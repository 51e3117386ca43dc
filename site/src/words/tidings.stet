// The words for each piece of your news, and hers in return. rules/diary.stet has their subjects.
import ../rules/calendar { WritingYear }
import ../rules/facts { Tone }
import ../rules/game { Exchange }

// `retort` is what she says if it doesn't hurt. That mustn't draw on anything but `text` and what
// you both knew in 1959.
pub data Tiding { text: Str, retort: Str, allusion: Allusion? = none }

// What she says instead, if you shared this earlier piece of news.
pub data Allusion { year: WritingYear, tone: Tone, retort: Str }

// Her answer to your news. She has read every line that you sent, whatever she made of it.
pub fn retort_to(year: WritingYear, tone: Tone, exchanges: [Exchange]) -> Str {
  piece = tiding(year, tone)
  allusion = piece.allusion else return piece.retort
  was_shared = exchanges.any(
    exchange => exchange.reply.year == allusion.year
      and exchange.parcel.letter.lines.any(
        line => line is :share(news) and news.tone == allusion.tone
      )
  )
  if was_shared { allusion.retort } else { piece.retort }
}

// An old letter of hers reads as it did when it came, whatever you've sent since.
pub proof fn only_harks_back(year: WritingYear, tone: Tone, exchanges: [Exchange], count: Size) {
  require count <= exchanges.size
  require every later in exchanges[count..] { later.reply.year >= year }
  claim retort_to(year, tone, exchanges) == retort_to(year, tone, exchanges[..count])
}

pub table tiding(year: WritingYear, tone: Tone) -> Tiding {
  1960 | :glad => Tiding {
    text: "My first firing without you, and not a blister in it.",
    retort: "Not one? You needn’t sound so surprised.",
  }
  1960 | :sore => Tiding {
    text: "I still lay Father’s place at table, and then feel a fool.",
    retort: "Put the cat in his chair. He’d have hated that.",
  }
  1961 | :glad => Tiding {
    text: "I’ve whitewashed the kitchen and moved into your room.",
    retort: "Mind the third floorboard. My diary’s under it.",
  }
  1961 | :sore => Tiding {
    text: "People pick up my lids and ask where the rest is.",
    retort: "Tell them it’s in New Zealand.",
  }
  1962 | :glad => Tiding {
    text: "The new carrier, Arthur, has broken nothing and blushes.",
    retort: "A man who breaks nothing! Hold on to him.",
  }
  1962 | :sore => Tiding {
    text: "I met the boat train by mistake. I don’t know what I was thinking.",
    retort: "Oh, you goose. Did you at least get a bun?",
  }
  1963 | :glad => Tiding {
    text: "I married Arthur in the snow. We went to church on a tractor.",
    retort: "Married! I am drinking your health out of a slop bowl.",
  }
  1963 | :sore => Tiding {
    text: "The great frost got into the clay store and ruined ten tons.",
    retort: "Wedge it again. Frost is meant to be good for it.",
  }
  1964 | :glad => Tiding {
    text: "A London shop has taken six dozen, and calls them honest.",
    retort: "I should like to meet a dishonest lid.",
  }
  1964 | :sore => Tiding {
    text: "No baby yet, and Mother has started knitting at me.",
    retort: "Unpick it at night, like Penelope.",
  }
  1965 | :glad => Tiding {
    text: "We have a boy, Peter. He has your scowl.",
    retort: "I want it back when he’s done with it.",
  }
  1965 | :sore => Tiding {
    text: "I haven’t slept since March, and look like something dredged.",
    retort: "You always looked well in mud.",
  }
  1966 | :glad => Tiding {
    text: "We’ve struck a new seam in the top field, smooth as butter.",
    retort: "Send me a pinch. I want to taste it.",
  }
  1966 | :sore => Tiding {
    text: "The kiln shed roof came down in the night.",
    retort: "It was only ever held up by swallows.",
  }
  1967 | :glad => Tiding {
    text: "I’ve bought a skirt above the knee, and been preached about.",
    retort: "By name? I’m so proud.",
  }
  1967 | :sore => Tiding {
    text: "Everyone wants plastic. I sold eleven pots in August.",
    retort: "They’ll be back when it melts.",
  }
  1968 | :glad => Tiding {
    text: "I found Father’s sketchbook. He’d drawn us both, asleep.",
    retort: "Asleep was how he liked us best.",
  }
  1968 | :sore => Tiding {
    text: "I lost a baby in the spring. A girl. I’d have called her Hester.",
    retort: "I read that standing up, and then I had to sit on the floor.",
  }
  1969 | :glad => Tiding {
    text: "We watched the moon men, and I thought you didn’t seem so far.",
    retort: "We had it on the wireless. I waved, in case.",
  }
  1969 | :sore => Tiding {
    text: "The inspector has banned our lead glaze. Two hundred years!",
    retort: "It never killed anyone we liked.",
  }
  1970 | :glad => Tiding {
    text: "I threw a bowl, just to see. It was dreadful, and I laughed all day.",
    retort: "Stay on your own side of the bargain.",
  }
  1970 | :sore => Tiding {
    text: "Arthur and I have had the same quarrel eleven times.",
    retort: "Number them, and save your breath.",
  }
  1971 | :glad => Tiding {
    text: "We have an indoor lavatory. People come to look at it.",
    retort: "I shall think of you there.",
  }
  1971 | :sore => Tiding {
    text: "I priced everything wrong in the new money, and lost a month’s work.",
    retort: "You never could count past a dozen.",
  }
  1972 | :glad => Tiding {
    text: "Peter has made a pot. It’s either a cup or a badger.",
    retort: "Keep it. It’s the best he’ll ever like one.",
  }
  1972 | :sore => Tiding {
    text: "The bank has found a debt of Father’s. It’ll take me nine years.",
    retort: "So that’s what I missed by being cut out.",
  }
  1973 | :glad => Tiding {
    text: "Young people with beards come to watch me work, and sigh.",
    retort: "Hand them a broom.",
  }
  1973 | :sore => Tiding {
    text: "They want to put the bypass through our clay field.",
    retort: "Lie down in it. You’re dressed for it.",
  }
  1974 | :glad => Tiding {
    text: "We fired by candlelight in the power cuts, and it was our best.",
    retort: "We always did better when we couldn’t see.",
  }
  1974 | :sore => Tiding {
    text: "Mother died in May. She kept asking what time your boat got in.",
    retort: "I have started this line six times. Thank you for being there.",
  }
  1975 | :glad => Tiding {
    text: "Arthur has planted me a walnut. He says that we can wait.",
    retort: "Nobody plants a walnut who means to leave.",
  }
  1975 | :sore => Tiding {
    text: "I caught sight of Mother in a shop window, and it was me.",
    retort: "Did she tell you to stand up straight?",
  }
  1976 | :glad => Tiding {
    text: "The drought has bared the old pit, and I’m digging like a child.",
    retort: "Look out for my left boot. I lost it in 1946.",
  }
  1976 | :sore => Tiding {
    text: "The well is dry, and a crack has opened from cellar to roof.",
    retort: "Put a plant in front of it.",
  }
  1977 | :glad => Tiding {
    text: "I sold nine hundred Jubilee jam-pot lids, and feel no shame.",
    retort: "God save her, and all who spoon from her.",
  }
  1977 | :sore => Tiding {
    text: "A critic has called my work dependable. I went to bed.",
    retort: "Give me his address. I have some seconds to throw.",
  }
  1978 | :glad => Tiding {
    text: "They’ve hung your school prize bowl in the village hall.",
    retort: "It leaks, you know. It always did.",
  }
  1978 | :sore => Tiding {
    text: "Peter says he’d sooner die than be a potter.",
    retort: "So did we, most mornings.",
  }
  1979 | :glad => Tiding {
    text: "I’ve learned to swim, at forty-five, and have shoulders.",
    retort: "Keep going, and turn left at Panama.",
  }
  1979 | :sore => Tiding {
    text: "A whole kiln has crawled, and I can’t find out why.",
    retort: "Dust. It’s always dust.",
  }
  1980 | :glad => Tiding {
    text: "The museum wants Father’s harvest jug. I felt quite proud.",
    retort: "I held the slip for that. They might mention it.",
  }
  1980 | :sore => Tiding {
    text: "I nearly did something foolish with a man who sells kilns.",
    retort: "Nearly is the worst of both. Was it a good kiln?",
  }
  1981 | :glad => Tiding {
    text: "The debt is paid, and every slate is ours. We had sherry.",
    retort: "Ours! Well, yours. Have another.",
  }
  1981 | :sore => Tiding {
    text: "My thumb has gone, and I had to learn to throw all over again.",
    retort: "It was always a bossy thumb.",
  }
  1982 | :glad => Tiding {
    text: "I’ve matched the old yellow without lead. It took thirteen years.",
    retort: "Write it down, and not on the wall.",
  }
  1982 | :sore => Tiding {
    text: "I shouted at Peter in Father’s very words.",
    retort: "Did you say sorry? That would be a new one.",
  }
  1983 | :glad => Tiding {
    text: "Peter has a place at Leeds, to do something with computers.",
    retort: "Do they need lids?",
  }
  1983 | :sore => Tiding {
    text: "They’ve shut the station. You’d have to come by bus now.",
    retort: "I can still smell that waiting room.",
  }
  1984 | :glad => Tiding {
    text: "I saw one of my lids on a stranger’s stove, worn quite smooth.",
    retort: "That’s the only review worth having.",
  }
  1984 | :sore => Tiding {
    text: "With Peter gone, the house ticks like a cooling kiln.",
    retort: "Get a goose. You’ll long for the quiet.",
  }
  1985 | :glad => Tiding {
    text: "Arthur took me to Venice, and admired the deliveries.",
    retort: "All that way, to watch the cabbages go by! Did you see a church?",
    allusion: Allusion {
      year: 1962,
      tone: :glad,
      retort: "All by water! He must have been in heaven.",
    },
  }
  1985 | :sore => Tiding {
    text: "The top field is worked out. I buy my clay in plastic bags.",
    retort: "Like sliced bread. I am sorry.",
  }
  1986 | :glad => Tiding {
    text: "I’ve stopped dyeing my hair, and feel let out of school.",
    retort: "I never knew you’d started.",
  }
  1986 | :sore => Tiding {
    text: "I counted, and I’ve made ninety thousand lids. What for?",
    retort: "Think of all the flies you’ve disappointed.",
  }
  1987 | :glad => Tiding {
    text: "The gale felled the big elm, and there was blue clay under it.",
    retort: "All those years we swung over that.",
  }
  1987 | :sore => Tiding {
    text: "The gale took the chimney, and put it through the showroom.",
    retort: "Sell it as sculpture.",
  }
  1988 | :glad => Tiding {
    text: "A girl from the college says that nobody alive makes a truer lid.",
    retort: "I could have told her that, on a good year.",
  }
  1988 | :sore => Tiding {
    text: "I’ve had all my top teeth out, and whistle when I say stoneware.",
    retort: "Say earthenware.",
  }
  1989 | :glad => Tiding {
    text: "I’ve had your old wheel mended, just to hear it go round.",
    retort: "Does it still say Wednesday, Wednesday?",
  }
  1989 | :sore => Tiding {
    text: "Arthur got lost driving home, on the road he’s done for thirty years.",
    retort: "Oh, my dear. Write and tell me the worst, always.",
  }
  1990 | :glad => Tiding {
    text: "Peter has a daughter, and she took hold of my thumb.",
    retort: "That’s how it starts. Get her an apron.",
  }
  1990 | :sore => Tiding {
    text: "I mixed a glaze twice over and spoiled the lot. I’m so tired.",
    retort: "Pour it away and go to bed. No glaze was ever mended after dark.",
    allusion: Allusion {
      year: 1989,
      tone: :sore,
      retort: "Leave the buckets. Sleep when he sleeps.",
    },
  }
  1991 | :glad => Tiding {
    text: "I scrubbed Father’s stone, and found I was telling him the news.",
    retort: "It’s the first time he’s let you finish.",
  }
  1991 | :sore => Tiding {
    text: "Arthur asks me, very politely, when his wife is coming.",
    retort: "That “very politely” has kept me awake. What do you tell him?",
    allusion: Allusion {
      year: 1963,
      tone: :glad,
      retort: "Tell him she’s on her way, and thinks the world of him.",
    },
  }
  1992 | :glad => Tiding {
    text: "I opened the kiln on a bad day, and everything in it shone.",
    retort: "They do that. It’s almost rude.",
  }
  1992 | :sore => Tiding {
    text: "We buried Arthur in June. I kept looking for you at the back.",
    retort: "I should have been there. When I’d read it I put on my hat, and had nowhere to go.",
  }
  1993 | :glad => Tiding {
    text: "I’ve let the barn to two girls who weave, and there’s singing.",
    retort: "Do they feed you? Make them.",
  }
  1993 | :sore => Tiding {
    text: "Peter wants me to sell up and live in his annexe.",
    retort: "An annexe is a lid for people.",
  }
  1994 | :glad => Tiding {
    text: "I make one lid a day now, as slowly as I like.",
    retort: "That’s still three hundred and sixty-four too many for me.",
  }
  1994 | :sore => Tiding {
    text: "I’m older now than Father ever was. He was only a frightened man.",
    retort: "I’ve done that sum too.",
  }
  1995 | :glad => Tiding {
    text: "The child made a bowl and I made its lid, and they fit.",
    retort: "Anyone can do it at one bench. Now try it with an ocean in between.",
    allusion: Allusion {
      year: 1990,
      tone: :glad,
      retort: "Beginner’s luck. Don’t tell her about us.",
    },
  }
  1995 | :sore => Tiding {
    text: "I can’t lift a bag of clay. I have to ask the postman.",
    retort: "Cut it in half. Pride too.",
  }
  1996 | :glad => Tiding {
    text: "I found your thumbprint in a lump at the back of the old store.",
    retort: "Keep it damp. I may want it.",
  }
  1996 | :sore => Tiding {
    text: "I fell in the yard, and go about with Father’s stick.",
    retort: "Don’t point at things with it, as he did.",
  }
  1997 | :glad => Tiding {
    text: "The walnut has fruited, over by Father’s bench. I sat there all day.",
    retort: "All day! That bench never got five minutes out of Father. Save me a nut.",
    allusion: Allusion { year: 1975, tone: :glad, retort: "So Arthur was right. You could wait." },
  }
  1997 | :sore => Tiding {
    text: "My eyes are clouding, and every glaze looks like weak tea.",
    retort: "Go by the feel. You always did cheat.",
  }
  1998 | :glad => Tiding {
    text: "I’ve had my eyes done. Nobody told me that the world was so blue!",
    retort: "Don’t look in the glass until you’ve had a brandy.",
  }
  1998 | :sore => Tiding {
    text: "I dropped the last bowl you made here. I’ve kept the bits.",
    retort: "It had a thick foot. I’m glad it’s gone.",
  }
  1999 | :glad => Tiding {
    text: "I’ve bought a ticket, Hess. I land on the second of January.",
    retort: "I shall be the one holding a bowl.",
  }
  1999 | :sore => Tiding {
    text: "I’ve let the kiln go out. This is the last lid.",
    retort: "Then I’ll put something good under it.",
  }
}
