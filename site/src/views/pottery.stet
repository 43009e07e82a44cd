// Drawings of jars and their fragments. A jar stands in a box from x = -30 to 30 and y = 0 to 64.
import ../rules/style { Style }

table silhouette(style: Style) -> Str {
  :zigzag  => "M-18 6H18C13 14 13 19 17 28C23 42 18 55 11 63H-11C-18 55-23 42-17 28C-13 19-13 14-18 6Z"
  :cord    => "M-18 8H18L23 21H19L23 33C22 46 15 56 9 63H-9C-15 56-22 46-23 33L-19 21H-23Z"
  :dotted  => "M-12 13H12L9 20C21 24 26 33 26 41C26 54 16 63 8 63H-8C-16 63-26 54-26 41C-26 33-21 24-9 20Z"
  :wave    => "M-10 1H10C5 8 5 15 7 21C18 26 22 35 22 43C22 54 14 61 9 63H-9C-14 61-22 54-22 43C-22 35-18 26-7 21C-5 15-5 8-10 1Z"
  :lattice => "M-15 11H15L12 17L27 38L10 63H-10L-27 38L-12 17Z"
  :ringed  => "M-12 4H12L8 16C18 19 22 26 22 35C22 47 13 55 7 59L11 63H-11L-7 59C-13 55-22 47-22 35C-22 26-18 19-8 16Z"
  :comb    => "M-24 17H24L21 22C24 39 17 57 6 63H-6C-17 57-24 39-21 22Z"
}

// One repeat of the decoration, 12 wide, which runs round the jar's belly from y = 28 to 48.
table motif(style: Style) -> Str {
  :zigzag  => "M0 37L6 30L12 37M0 45L6 38L12 45"
  :cord    => "M1 33l4-4M7 33l4-4M1 36l4 4M7 36l4 4M1 47l4-4M7 47l4-4"
  :dotted  => "M2.5 32a.5 .5 0 1 0 0-.1M8.5 38a.5 .5 0 1 0 0-.1M2.5 44a.5 .5 0 1 0 0-.1"
  :wave    => "M0 33q3-4 6 0t6 0M0 39q3-4 6 0t6 0M0 45q3-4 6 0t6 0"
  :lattice => "M0 30H12M0 46H12M0 30L12 46M12 30L0 46"
  :ringed  => "M0 29H12M0 45H12M2.5 37a3.5 3.5 0 1 0 0-.1"
  :comb    => "M2 29V46M6 29V40M10 29V46"
}

// The paints that every jar and fragment refers to. The page draws this once.
pub view Paints() {
  <svg class="paints" aria-hidden="true">
    <defs>
      for style in Style.all {
        <pattern id="motif-{style.name}" width="12" height="64" patternUnits="userSpaceOnUse">
          <path class="motif" d={motif(style)}/>
        </pattern>
      }
      <pattern id="coils" width="12" height="4.5" patternUnits="userSpaceOnUse">
        <path class="coil" d="M0 4H12"/>
      </pattern>
      <linearGradient id="roundness">
        <stop offset="0" stop-color="#000" stop-opacity="0.12"/>
        <stop offset="0.28" stop-color="#fff" stop-opacity="0.2"/>
        <stop offset="0.55" stop-color="#000" stop-opacity="0"/>
        <stop offset="1" stop-color="#000" stop-opacity="0.38"/>
      </linearGradient>
    </defs>
  </svg>
}

pub view Jar(style: Style) {
  <svg class="jar ware-{style.name}" viewBox="-30 0 60 64" aria-hidden="true">
    if style == :ringed {
      <path class="handles" d="M9 10C22 5 27 16 18 24M-9 10C-22 5-27 16-18 24"/>
    }
    <Clay shape={silhouette(style)}/>
  </svg>
}

const breaks: List<Text> = [
  "M-15 29L-2 23L15 28L12 45L-3 52L-13 44Z",
  "M-16 34L-6 24L13 25L16 39L4 52L-9 47Z",
  "M-13 25L6 27L17 36L8 50L-16 48L-11 38Z",
  "M-2 22L14 31L15 48L-1 47L-16 51L-12 32Z",
  "M-16 27L15 25L11 39L13 47L-5 52L-10 41Z",
]

// A fragment. Its `number` picks the way that it broke and the angle at which it lies.
pub view Sherd(style: Style, number: Size) {
  <svg class="jar ware-{style.name}" viewBox="-19 19 38 38" aria-hidden="true">
    <g transform="rotate({number * 47 % 70 - 35} 0 38)">
      <Clay shape={breaks[number % breaks.size]}/>
    </g>
  </svg>
}

// The style's color and motif come from the `ware-` class on the svg round it.
view Clay(shape: Str) {
  <path class="clay" d={shape}/>
  <path fill="url(#coils)" d={shape}/>
  <path class="decoration" d={shape}/>
  <path fill="url(#roundness)" d={shape}/>
}
