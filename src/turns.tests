// Actions for tests to generate. Their numbers and guesses are few enough to be right often.
import ./command { Action }
import ./order { Side }

pub type Number<last> = Int where 0 <= it <= last
pub type Guess<alphabet_size> = u8 where 'A' <= it < 'A' + alphabet_size

// Any action but a reveal, with strips' numbers from 0, which no strip has, to `last`.
pub type Turn<last, alphabet_size> =
  | join(Number<last>, Number<last>, Number<last>?)
  | tie(Number<last>, Number<last>)
  | untie(Number<last>)
  | swap(Number<last>, Number<last>)
  | move(Number<last>, Number<last>?, Side, Number<last>)
  | undo
  | fill(Number<last>, Guess<alphabet_size>?)
  | hint

pub fn Turn.action(self) -> Action {
  match self {
    :join(a, b, none) => :join([a, b])
    :join(a, b, some(c)) => :join([a, b, c])
    :tie(a, b) => :tie([a, b])
    :untie(number) => :untie(:piece(number))
    :swap(a, b) => :swap(a, b)
    :move(a, none, side, anchor) => :move([a], side, anchor)
    :move(a, some(b), side, anchor) => :move([a, b], side, anchor)
    :undo => :undo
    :fill(number, guess) => :fill(number, guess)
    :hint => :hint
  }
}
