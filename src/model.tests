// A plain model of following orders, written from NOTES.md. It shares no code with the program.
// Its world is small, so that random orders often meet.

pub type Place = Int where 1 <= it <= 3
pub type Whose = ola | kari | hansens | berg
pub type Wish = forward(Place) | hold | stay
pub data Form { whose: Whose, at: Place, wish: Wish }
pub type Fate = at(Place) | held | looping

// `in_force` is in the order of filing.
pub fn fate(who: Whose, home: Place, in_force: [Form]) -> Fate {
  var at = home, has_followed_own = false
  for _ in 0..=in_force.size {  // Only a loop can take more steps than there are forms.
    here = in_force.filter(form => form.at == at)
    var mine = here.filter(form => form.whose == who)
    if not mine.is_empty() {
      has_followed_own = true
    } else if who is :ola | :kari and not has_followed_own {
      mine = here.filter(form => form.whose is :hansens)
    }

    if mine.any(form => form.wish is :hold) { return :held }
    :forward(next) = (mine.last() else return :at(at)).wish else return :at(at)
    at = next
  }

  :looping
}
