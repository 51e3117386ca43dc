test "no two facts are put in the same words" {
  all = Fact.all.map(wording)
  expect Set.of(all.map(words => Text(words.summary))).size == all.size
  expect Set.of(all.map(words => Text(words.assumed))).size == all.size
  expect Set.of(all.map(words => Text(words.news))).size == all.size
}

test "her words for a fact that has come back say so, and not that it went on" {
  for fact in Fact.all {
    words = wording(fact).again.lower_ascii()
    expect words.contains("again") or words.contains("back")
    expect not ["still", "same", "as ever", "as before"].any(word => words.contains(word))
  }
}

// A slip here would have your picture show one fact, or your letter assume it, while the rules went
// by another.
test "a fact's summary, and the line that assumes it, name that fact and no other" {
  fact = each(Fact.all)
  (summary, assumed) = (wording(fact).summary.lower_ascii(), wording(fact).assumed.lower_ascii())
  expect Fact.all.filter(other => summary.contains(cues(other).0)) == [fact]
  expect Fact.all.filter(other => assumed.contains(cues(other).1)) == [fact]
}

// The phrases that carry the meaning of a fact's summary, and of the line that assumes it.
table cues(fact: Fact) -> (Text, Text) {
  :porridge_bowls   => ("porridge", "porridge")
  :salt_bowls       => ("salt", "salts")
  :tea_bowls        => ("tea bowls", "tea bowls")
  :soup_bowls       => ("soup", "soup")
  :fruit_bowls      => ("fruit", "peaches")
  :mixing_bowls     => ("mixing", "beats its eggs")
  :bread_bowls      => ("bread", "bread")

  :red_clay         => ("red earthenware", "red under our nails")
  :stoneware        => ("stoneware", "stoneware")
  :porcelain        => ("porcelain", "porcelain")
  :river_clay       => ("river", "river")
  :black_clay       => ("ironsand", "black sand")
  :scraps           => ("scraps", "scraps")

  :honey            => ("honey", "honey")
  :tenmoku          => ("tenmoku", "black and shining")
  :celadon          => ("celadon", "celadon")
  :cobalt           => ("cobalt", "in blue")
  :wood_ash         => ("apple-ash", "in ash")
  :tin_white        => ("tin white", "white bowls")
  :copper_red       => ("copper red", "copper red")

  :bakery           => ("bakery", "bakery")
  :orchard          => ("orchard", "your orchard")
  :villa            => ("villa", "damp")
  :caravan          => ("caravan", "caravan")
  :valley           => ("valley", "valley")
  :beach            => ("beach", "tide")

  :single           => ("nobody", "no man")
  :pining           => ("married man", "can’t be named")
  :courting         => ("walking out", "reasons to call")
  :married          => ("married to tom", "love to tom")
  :strained         => ("barely speaking", "no worse between")
  :mended           => ("happy again", "held on")
  :parted           => ("parted", "without tom")
  :widowed          => ("widow", "miss tom")
  :alone            => ("alone", "own company")
  :ruth             => ("living with ruth", "love to ruth")
  :nursing_ruth     => ("nursing", "more good days")

  :childless        => ("no children", "nobody underfoot")
  :longing          => ("longing", "won’t ask about babies")
  :baby             => ("baby", "baby anna")
  :schoolgirl       => ("school", "school")
  :teenager         => ("slamming", "slammed")
  :daughter_gone    => ("not writing", "word from anna")
  :daughter_potting => ("next wheel", "next wheel")
  :grandson         => ("grandson", "great-aunt")
  :apprentice       => ("apprentice", "earning his keep")
  :apprentice_gone  => ("missing danny", "without danny")
  :saturday_class   => ("saturday", "saturday")

  :plait            => ("plait", "plait")
  :cropped          => ("cropped", "short hair")
  :sunburnt         => ("sunburnt", "brown")
  :spectacles       => ("spectacles", "spectacles")
  :ill              => ("treatment", "eat something")
  :grey             => ("gone grey", "grey")
  :white            => ("white-haired", "white hair")

  :for_use          => ("for using", "for using")
  :for_art          => ("are art", "artist")
  :for_money        => ("a living", "a living")
  :for_protest      => ("protest", "the cause")
  :for_nothing      => ("can’t see the point", "the point of it all")
  :for_prayer       => ("prayer", "prayers")

  :unforgiven       => ("won’t forgive", "shan’t ask you to forgive")
  :forgotten        => ("never thinks", "doesn’t trouble you")
  :missed           => ("misses father", "miss father")
  :echoed           => ("turning into", "father’s voice")
  :forgiven         => ("has forgiven", "made your peace")

  :back_soon        => ("year or two", "keeping your wheel oiled")
  :homesick         => ("sick for home", "devon rain")
  :some_day         => ("some day", "come when you can")
  :rooted           => ("for good", "home is there")
  :afraid           => ("afraid", "can bear to")
  :come_here        => ("come to her", "the fare")
}
