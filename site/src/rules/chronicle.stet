// What a visitor would have seen of the village's pottery in one decade.
import ./history { Decade, History }
import ./style { Mix, Style }

// Twenty jars that stand for the hundred in use, with the oldest style first.
pub fn twenty_jars(history: History, decade: Decade) -> List<Style> {
  one_in_five(history, history.mixes[decade])
}

// The same for any mix of a hundred, such as a pit's.
pub fn one_in_five(history: History, mix: Mix) -> List<Style> {
  hundred = history.succession().flat_map(style => List.filled(mix[Int(style)], style))
  List.filled_by(20, jar => hundred[5 * jar + 2])
}

// The commonest style, and the commonest of the others that are past their peak and short of it.
pub data Trends { fading: Style?, favorite: Style, rising: Style? }

spec fn jars_of(shown: Style?, history: History, decade: Decade) -> Int {
  if shown is some(style) { history.popularity(style, decade) } else { 0 }
}

pub fn trends(history: History, decade: Decade) -> Trends {
  claim every style: Style {
    history.popularity(style, decade) <= history.popularity(result.favorite, decade)
  }

  claim if result.fading is some(style) { history.peak(style) < decade }
  claim if result.rising is some(style) { history.peak(style) > decade }
  claim if result.fading is some(style) {
    style != result.favorite and history.popularity(style, decade) > 0
  }

  claim if result.rising is some(style) {
    style != result.favorite and history.popularity(style, decade) > 0
  }

  // However rare it is, a style that's in use is only left out for one that's at least as common.
  claim every style: Style {
    if style != result.favorite and history.peak(style) < decade {
      history.popularity(style, decade) <= jars_of(result.fading, history, decade)
    }
  }

  claim every style: Style {
    if style != result.favorite and history.peak(style) > decade {
      history.popularity(style, decade) <= jars_of(result.rising, history, decade)
    }
  }

  favorite =
    Style.all.max_by(style => history.popularity(style, decade)) else panic("there are no styles")
  others = Style.all
    .filter(style => style != favorite and history.popularity(style, decade) > 0)
    .sorted_by(style => -history.popularity(style, decade))
  Trends {
    fading: others.first_where(style => history.peak(style) < decade),
    favorite,
    rising: others.first_where(style => history.peak(style) > decade),
  }
}
