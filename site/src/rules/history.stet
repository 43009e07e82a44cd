// How popular each style was, in every decade of a village's life.
//
// Smooth curves don't keep a single peak once they're scaled to a hundred jars and rounded. So the
// curves here are only a wish, and the history follows them by handing over one jar at a time, from
// a style that's past its peak to one that hasn't reached it.
import ./style { Mix, Style, style_count }

pub const jars_in_use = 100
pub const last_decade = 60

pub type Decade = Int where 0 <= it <= last_decade

// The share of the jars that each style would ideally have. The shares needn't be whole.
pub type Wish = [F64; style_count]

pub spec fn is_whole(mix: Mix) -> Bool {
  mix.sum() == jars_in_use and every jars in mix { jars >= 0 }
}

pub type History { pub readonly mixes: List<Mix>, pub readonly peaks: [Decade; style_count] }
  claim @mixes.size == last_decade + 1
  claim every mix in @mixes { is_whole(mix) }
  claim every decade in 1..@mixes.size {
    follows(@mixes[decade - 1], @mixes[decade], @peaks, decade)
  }

// No style loses ground up to its peak, and none gains any afterward.
spec fn follows(before: Mix, after: Mix, peaks: [Decade; style_count], decade: Int) -> Bool {
  every style in 0..style_count {
    if decade <= peaks[style] {
      before[style] <= after[style]
    } else {
      before[style] >= after[style]
    }
  }
}

// There is one wish for each decade.
pub fn History.following(wishes: [Wish]) -> History {
  require wishes.size == last_decade + 1

  var peaks: [Decade; style_count] = [0; style_count]
  for style in 0..style_count {
    for decade in 0..=last_decade {
      if wishes[decade][style] > wishes[peaks[style]][style] { peaks[style] = decade }
    }
  }

  var mixes: List<Mix> = [first_mix(wishes[0])]
  for decade in 1..=last_decade {
    mixes.push(next_mix(mixes[decade - 1], wishes[decade], peaks, decade))
  }

  History { mixes, peaks }
}

pub fn History.popularity(self, style: Style, decade: Decade) -> Int { @mixes[decade][Int(style)] }

pub fn History.peak(self, style: Style) -> Decade { @peaks[Int(style)] }

// The styles, from the first to peak to the last.
pub fn History.succession(self) -> List<Style> { Style.all.sorted_by(style => @peak(style)) }

// Gives out the jars one at a time, each to the style that's furthest below its wish.
fn first_mix(wish: Wish) -> Mix {
  claim is_whole(result)

  var mix: Mix = [0; style_count]
  for given in 0..jars_in_use {
    invariant mix.sum() == given and every jars in mix { jars >= 0 }

    var neediest = 0
    for style in 1..style_count {
      if surplus(mix, wish, style) < surplus(mix, wish, neediest) { neediest = style }
    }

    mix[neediest] += 1
  }

  mix
}

fn next_mix(before: Mix, wish: Wish, peaks: [Decade; style_count], decade: Decade) -> Mix {
  proved require is_whole(before)
  claim is_whole(result) and follows(before, result, peaks, decade)

  styles = List.filled_by(style_count, style => style)
  var mix = before
  for _ in 0..jars_in_use {
    // Each handover keeps the total and the single peaks, so it's safe to stop after any of them.
    invariant is_whole(mix) and follows(before, mix, peaks, decade)

    fading = styles.filter(style => decade > peaks[style] and mix[style] > 0)
    rising = styles.filter(style => decade <= peaks[style])
    giver = fading.max_by(style => surplus(mix, wish, style)) else break
    taker = rising.min_by(style => surplus(mix, wish, style)) else break

    // With a smaller difference, the jar would leave the two further from their wishes.
    if surplus(mix, wish, giver) - surplus(mix, wish, taker) <= 1.0 { break }
    mix[giver] -= 1
    mix[taker] += 1
  }

  mix
}

fn surplus(mix: Mix, wish: Wish, style: Int) -> F64 { F64(mix[style]) - wish[style] }

// This is the single peak as a player would check it: no style is ever scarcer in one decade than
// it is both earlier and later.
pub proof fn no_style_comes_back(
  history: History,
  style: Style,
  early: Decade,
  middle: Decade,
  late: Decade,
) {
  require early <= middle <= late
  claim history.popularity(style, middle)
    >= min(history.popularity(style, early), history.popularity(style, late))

  if middle <= history.peak(style) {
    prove every decade in early..middle + 1 {
      history.mixes[early][Int(style)] <= history.mixes[decade][Int(style)]
    }
  } else {
    prove every decade in middle..late + 1 {
      history.mixes[middle][Int(style)] >= history.mixes[decade][Int(style)]
    }
  }
}

// The reveal says when each style peaked, and it was never more popular than then.
pub proof fn a_peak_is_the_height_of_fashion(history: History, style: Style, decade: Decade) {
  claim history.popularity(style, decade) <= history.popularity(style, history.peak(style))

  (column, peak) = (Int(style), history.peak(style))
  if decade <= peak {
    prove every later in decade..peak + 1 {
      history.mixes[decade][column] <= history.mixes[later][column]
    }
  } else {
    prove every later in peak..decade + 1 {
      history.mixes[peak][column] >= history.mixes[later][column]
    }
  }
}
