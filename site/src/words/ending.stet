// What happens when you arrive.
import ../rules/facts { Openness }

pub table welcome(openness: Openness) -> Str {
  :closed    => "Nobody meets the bus. You find the house by asking, and she shakes your hand at the door."
  :guarded   => "She is at the bus stop in her good coat. She asks about the flight, and then asks again."
  :warm      => "She is at the airport, holding a bowl so that you’ll know her. She has to put it down to hug you."
  :confiding => "She is through the barrier before anyone can stop her, and already in the middle of a sentence."
}

// `facts_right` is out of ten.
pub table recognition(facts_right: Int) -> Str {
  0..=2 => "You look past her for your sister. The one you’ve been writing to left years ago, and this woman has been answering her post."
  3..=5 => "You know her in patches, like a town you once lived in. All afternoon you keep reaching for doors that have been moved."
  6..=8 => "She is very nearly who you thought. What you got wrong takes two pots of tea to put right, and you both enjoy it."
  else  => "There is almost nothing to catch up on. You find the cups without being told, and ask what’s for supper."
}

pub table title(facts_right: Int) -> Str {
  0..=2 => "A stranger with your sister’s hands"
  3..=5 => "Someone you used to know"
  6..=8 => "Near enough to fit"
  else  => "As if you’d been in the same room"
}
