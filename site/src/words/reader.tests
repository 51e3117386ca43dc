// A reader of her letters, who has only the words to go on. It knows each sentence by the phrase
// that carries its meaning. Those are written out here by hand, and mustn't be taken from the
// tables that they check. If you reword a sentence, give it a cue that a player would go by.
import ../rules/facts { Fact, Topic }
import ../rules/lid { Seat }
import ../rules/reply { Prompt }

pub type Meaning =
  | news(Fact)
  | still(Fact)
  | again(Fact)
  | unchanged(Topic)
  | denial(Topic)
  | evasion(Topic)
  | lead_in(Prompt)
  | hurt
  | lid(Seat)

// All that the words say. Small talk says nothing.
pub fn meanings(words: Str) -> List<Meaning> {
  text = words.lower_ascii()
  cues.filter(((cue, _)) => text.contains(cue)).map(((_, meaning)) => meaning)
}

const cues: List<(Text, Meaning)> = all_cues()

fn all_cues() -> List<(Text, Meaning)> {
  var found = List<(Text, Meaning)>()
  for fact in Fact.all {
    kinds = [Meaning.news(fact), :still(fact), :again(fact)]
    for at, cue in fact_cues(fact) { found.push((cue, kinds[at])) }
  }

  for topic in Topic.all {
    kinds = [Meaning.unchanged(topic), :denial(topic), :evasion(topic)]
    for at, cue in topic_cues(topic) { found.push((cue, kinds[at])) }
  }

  for prompt in Prompt.all {
    for cue in prompt_cues(prompt) { found.push((cue, :lead_in(prompt))) }
  }

  for seat in Seat.all {
    for cue in seat_cues(seat) { found.push((cue, :lid(seat))) }
  }

  for cue in ["how nice for you", "one of us has had luck", "put your good news down"] {
    found.push((cue, :hurt))
  }

  found
}

table seat_cues(seat: Seat) -> List<Text> {
  :falls_in  => ["too small"]
  :rattles   => ["a little small", "a touch small"]
  :fits      => ["lid fits", "it fits"]
  :overhangs => ["a little big", "a touch big"]
  :swamps    => ["too big"]
}

table prompt_cues(prompt: Prompt) -> List<Text> {
  :asked or :guessed => []
  :corrected         => ["behind the times", "i used to be", "not any more"]
  :in_kind           => ["tell you mine", "one for one"]
  :unasked           => ["you didn’t ask", "saving this", "one more thing"]
}

// Nothing has changed, you have it wrong, and she won't say.
table topic_cues(topic: Topic) -> List<Text> {
  :bowls      => ["same bowls", "left off making those", "bowls are bowls"]
  :clay       => ["clay is just as", "don’t use that clay", "as to clay, i manage"]
  :glaze      => ["same bucket", "an earlier glaze", "wouldn’t know the glaze"]
  :house      => ["haven’t moved", "don’t live there", "will always find me"]
  :heart      => ["heart is just where", "an earlier letter", "a thing for a letter"]
  :young      => ["young, nothing is new", "look at the postmark", "your own weather"]
  :looks      => ["look just as i did", "picture of me is out of date", "no photograph"]
  :pots       => ["pots, i haven’t changed", "pots? i don’t think it now", "time for theories"]
  :father     => ["father, i feel as i did", "father is out of date", "leave father where"]
  :homecoming => ["home, my answer’s the same", "an earlier answer", "fares are shocking"]
}

// It's news, it's still so and, if it can come back, it's so again.
table fact_cues(fact: Fact) -> List<Text> {
  :porridge_bowls   => ["making porridge bowls", "porridge bowls, yes", "back to porridge"]
  :salt_bowls       => ["nothing but little salt", "salts, still", "salt bowls again"]
  :tea_bowls        => ["make only tea bowls", "tea bowls still", "tea bowls for a time, and now"]
  :soup_bowls       => ["i throw soup bowls", "soup bowls, god help me", "soup bowls again"]
  :fruit_bowls      => ["fruit lies rotting", "fruit bowls, yes", "back to fruit bowls"]
  :mixing_bowls     => ["mixing bowls now", "mixing bowls as ever", "mixing bowls again"]
  :bread_bowls      => ["throwing bread bowls", "still the big ones", "back on the big bread"]

  :red_clay         => ["found a red clay", "red clay, yes", "red clay, and have come back"]
  :stoneware        => ["over to stoneware", "stoneware still", "back with stoneware"]
  :porcelain        => ["trying porcelain", "porcelain, yes", "swore off porcelain"]
  :river_clay       => ["dig my own clay now", "still digging", "river clay again"]
  :black_clay       => ["i wedge ironsand", "black as ever", "back to the black ironsand"]
  :scraps           => ["can’t afford clay", "scraps still", "scraps again"]

  :honey            => ["in the old honey glaze", "honey, yes", "put the honey glaze away"]
  :tenmoku          => ["tenmoku now", "tenmoku still", "back to tenmoku"]
  :celadon          => ["celadon at last", "celadon, yes", "celadon again"]
  :cobalt           => ["all cobalt blue", "blue, blue, blue", "cobalt again"]
  :wood_ash         => ["glaze with the ash", "apple ash still", "back to apple ash"]
  :tin_white        => ["everything is tin white", "white, yes", "left the tin white for a time"]
  :copper_red       => ["i’m chasing copper red", "can’t leave it alone", "chasing it again"]

  :bakery           => ["have a room over a bakery", "still over the bakery"]
  :orchard          => ["live in a pickers’ cottage", "orchard’s just the same", "back in a cottage"]
  :villa            => ["villa in town, with", "still the villa", "villa in town again"]
  :caravan          => ["lost the house", "caravan, yes", "caravan again"]
  :valley           => ["moved up the valley", "still up the valley", "left the valley for some"]
  :beach            => ["live in a shack", "sea hasn’t had the house", "on the beach again"]

  :single           => ["there is nobody", "no vacancy"]
  :pining           => ["man who has a wife", "it goes on. he says"]
  :courting         => ["tom brings my firewood", "tom calls, yes"]
  :married          => ["i am a married woman", "tom sends his"]
  :strained         => ["haven’t spoken since", "no worse. no better"]
  :mended           => ["near to leaving tom", "we’re well"]
  :parted           => ["marriage is over", "they’re long, yes"]
  :widowed          => ["my husband, is dead", "still glaze two mugs"]
  :alone            => ["done with love", "alone, yes"]
  :ruth             => ["ruth isn’t my lodger", "ruth says", "ruth is easy again"]
  :nursing_ruth     => ["is very ill", "some good days", "nursing ruth again"]

  :childless        => ["no children", "nobody underfoot"]
  :longing          => ["did want a child", "thank you for not asking"]
  :baby             => ["i have a daughter", "she is, and very sticky"]
  :schoolgirl       => ["anna goes to school", "top in sums"]
  :teenager         => ["taller than i am", "door is off its hinges"]
  :daughter_gone    => ["gone to sydney", "no word"]
  :daughter_potting => ["wheel next to mine", "anna’s here"]
  :grandson         => ["a boy of her own", "frank says hello"]
  :apprentice       => ["danny came to sweep", "danny eats"]
  :apprentice_gone  => ["set up on his own", "he sent a card"]
  :saturday_class   => ["teach the local children", "saturdays go on"]

  :plait            => ["plait and all", "plait is safe"]
  :cropped          => ["it’s all off", "still cropped"]
  :sunburnt         => ["brown person", "browner"]
  :spectacles       => ["i have spectacles", "i wear the things"]
  :ill              => ["found a lump", "i’m eating"]
  :grey             => ["gone grey", "grey, yes"]
  :white            => ["white-haired", "white as slip"]

  :for_use          => ["a pot is for using", "for using, yes", "back to thinking that pots are for"]
  :for_art          => ["bowl is sculpture", "an artist, yes", "art, and now i think so again"]
  :for_money        => ["paying the grocer", "a living. just about", "a living to me again"]
  :for_protest      => ["should take sides", "still at it", "taking sides again"]
  :for_nothing      => ["needs another bowl", "hasn’t come back", "lost the point of pots again"]
  :for_prayer       => ["clay is prayer", "still don’t know who to", "prayer again"]

  :unforgiven       => ["never forgive him", "good. don’t", "back to not forgiving"]
  :forgotten        => ["haven’t thought of father", "who? there", "out of my head again"]
  :missed           => ["father’s tobacco", "i do. isn’t it stupid", "missing father again"]
  :echoed           => ["turning into him", "daily", "turning into father again"]
  :forgiven         => ["flowers by his picture", "such a lot of room", "forgiven father again"]

  :back_soon        => ["home in a year or two", "year or two, at the most"]
  :homesick         => ["so homesick", "i do. even the mud", "homesick again"]
  :some_day         => ["some day, i expect", "some day, yes", "back to saying that i’ll come home"]
  :rooted           => ["not coming back", "thank you for saying so", "again to stay for good"]
  :afraid           => ["ticket home and didn’t", "roped the case shut", "again i’m afraid"]
  :come_here        => ["so you must", "put by faster", "back to wanting you to make"]
}
