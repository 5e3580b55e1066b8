// The algebra behind each comparison, and what two of them show about every other mark.
part of long_run

spec fn in_grains(count: Int) -> Ratio { Ratio { top: count, bottom: grains } }

proof fn tie_stands_in(shown: Fraction, figure: Ratio, count: Int) {
  require figure.bottom > 0, figure.side_of(in_grains(count)) == 0, shown.equals(count, grains)
  claim stands_for(shown, figure)
}

proof fn middle_stands_in(shown: Fraction, figure: Ratio, count: Int) {
  require is_inside(figure, count), shown.equals(2 * count + 1, 2 * grains)
  claim stands_for(shown, figure)
}

spec fn is_inside(number: Ratio, count: Int) -> Bool {
  number.bottom > 0
    and number.side_of(in_grains(count)) > 0
    and number.side_of(in_grains(count + 1)) < 0
}

spec fn added_share(chance: Fraction, deadline: Deadline) -> Ratio {
  Ratio {
    top: stretch.rescued(chance.exact(), deadline),
    bottom: stretch.opened(chance.exact(), deadline),
  }
}

// Taking `rolled` from both sides leaves their order as it was.
proof fn rolled_cancels(rolled: Ratio, added: Ratio, mark: Ratio) {
  claim rolled.plus_times(added, 1).side_of(mark) == added.side_of(mark.plus_times(rolled, -1))
}

// The share of chests with an added copy, and the share of players who get one, rise together.
proof fn rescues_decide(chance: Ratio, players: Int, added: Ratio, mark: Ratio) {
  spec scaled = mark.top * chance.bottom
  spec bar = Ratio { top: scaled, bottom: scaled + chance.top * mark.bottom }

  require chance.top > 0, added.bottom * chance.top == (players - added.top) * chance.bottom

  claim added.side_of(mark) == Ratio { top: added.top, bottom: players }.side_of(bar)
}
