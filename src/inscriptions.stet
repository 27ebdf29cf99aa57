// The program's own sentences. They use everyday words, so that a worn letter can be worked out.
import random { Rng }
import ./sentence { Sentence }

const texts: List<Text> = [
  "The ox turns at the end of the field, and so must the reader.",
  "Whoever moves this boundary stone shall lose his best goat.",
  "Here lies a sailor who never learned to swim and never needed to.",
  "The baker built this fountain because his wife was tired of walking.",
  "Stranger, the road to the left is shorter but the inn is worse.",
  "I am the cup of the harbor master, so please put me back.",
  "No sheep may graze in the temple garden before the harvest.",
  "This bridge was paid for by people who were sick of wet feet.",
  "The king promised us a wall, and all we got was this stone.",
  "Three sisters dug this well in the year of the long summer.",
  "Let the judge hear both neighbors before he eats his dinner.",
  "A faithful dog sleeps here, and the rabbits are safe at last.",
  "The mason was paid by the letter, which explains a great deal.",
  "When the river reaches this line, carry your children uphill.",
  "We came over the mountains with nothing but seeds and songs.",
  "The winner of the race gave his sandals to the goddess.",
  "Plant olives for your grandchildren and onions for yourself.",
  "Any merchant with false weights must sweep the market for a month.",
  "She kept bees for sixty years and was stung only by gossip.",
  "The oracle is closed today because of unforeseen events.",
  "Keep the lamp burning until the last boat has come home.",
  "This theater holds five thousand people and one honest critic.",
  "Both cities swear to keep the peace until this rock floats.",
  "My father carved the first line and I have finished the last.",
  "Do not wash your pigs in the spring where the village drinks.",
  "The treasure was buried under the fig tree, but we spent it.",
  "A teacher rests below, and for once the whole class is quiet.",
  "Count the sunny hours with me and forgive the cloudy ones.",
  "The general took the credit, but the mules carried the war.",
  "Every guest shall have bread and salt before he gives his name.",
  "From this tower the watchman saw the fleet and dropped his lunch.",
  "The potter thanks the gods for clumsy customers and hard floors.",
  "Leave the fallen barley for the widow and the winter birds.",
  "After nine days of debate the council agreed to meet again.",
  "Travel slowly, friend, for the sea will still be there tomorrow.",
  "Our queen opened the granary when the rain forgot to come.",
  "The doctor who lies here has joined most of his patients.",
  "I was a mountain once, and now I hold a door open.",
  "Thieves should know that the geese in this yard never sleep.",
  "If you can read this, someone has mended what time broke.",
]

// Gives out every sentence once, in a random order, before it repeats any.
pub type Deck { undrawn: List<Text> }

pub fn Deck.new() -> Deck { Deck { undrawn: [] } }

pub fn Deck.draw(edit self, edit rng: Rng) -> Sentence {
  if @undrawn.is_empty() {
    @undrawn = texts
    rng.shuffle(edit @undrawn)
  }

  text = @undrawn.pop() else panic("the deck was just refilled")
  sentence.parse(text) catch _ { panic("the program's own sentences can all be carved") }
}

test "each pass through the deck has every sentence" (seed: Int) {
  var deck = Deck(), rng = random.new(seed)
  for _ in 0..2 {
    drawn = List.filled_by(texts.size, _ => deck.draw(edit rng).text)
    expect Set.of(drawn).size == texts.size and drawn.sorted() == texts.sorted()
  }
}
