// Drawings of the countryside. Each prop stands on the turf, `at` a percentage of the way across.

pub view Hills() {
  <svg class="hills" viewBox="0 0 1600 90" preserveAspectRatio="none" aria-hidden="true">
    <path class="far" d="M0 58C160 40 300 62 470 50S760 4 960 22S1330 60 1600 18V90H0Z"/>
    <path class="near" d="M0 64C220 84 380 56 600 62S900 80 1120 58S1440 52 1600 70V90H0Z"/>
  </svg>
}

view Prop(at: Int, children: view()) {
  <svg class="prop" viewBox="-50 -70 100 70" style.left="{at}%" aria-hidden="true">children()</svg>
}

pub view Tree(at: Int) {
  <Prop at={at}>
    <path class="wood" d="M0 0V-30M0-14L-8-26M0-18L8-30"/>
    <circle class="leaves" cx="-12" cy="-32" r="12"/>
    <circle class="leaves" cx="12" cy="-34" r="13"/>
    <circle class="leaves sunlit" cx="-1" cy="-44" r="14"/>
  </Prop>
}

pub view Tent(at: Int) {
  <Prop at={at}>
    <path class="rope" d="M-14-36L-48 0M22-36L50 0"/>
    <path class="canvas shaded" d="M-14-36H22L42 0H6Z"/>
    <path class="canvas" d="M-34 0L-14-36L6 0Z"/>
    <path class="doorway" d="M-21 0L-14-24L-7 0Z"/>
  </Prop>
}

pub view Barrow(at: Int) {
  <Prop at={at}>
    <path class="earth" d="M-12-16Q0-28 14-16Z"/>
    <path class="wood thin" d="M-27-17L14-5M-10-11V0"/>
    <path class="tin" d="M-15-17H18L10-8H-9Z"/>
    <circle class="doorway" cx="14" cy="-4.5" r="4.5"/>
  </Prop>
}

pub view Hut(at: Int) {
  <Prop at={at}>
    <path class="smoke" d="M0-62q7-5 2-10t6-9"/>
    <path class="daub" d="M-38 0V-28H38V0Z"/>
    <path class="doorway" d="M-8 0V-17Q0-26 8-17V0Z"/>
    <path class="thatch" d="M-48-23L0-64L48-23Q0-31-48-23Z"/>
    <path class="straw" d="M0-62L-30-27M0-62L-11-28M0-62L11-28M0-62L30-27"/>
  </Prop>
}
