// The words for each piece of your news, and hers in return. rules/diary.stet has their subjects.
import ../rules/calendar { WritingYear }
import ../rules/diary { Piece }
import ../rules/facts { Tone }
import ../rules/game { Exchange }

// `retort` is what she says if it doesn't hurt. That mustn't draw on anything but `text` and what
// you both knew in 1959. Nor may `belated`, which she says if it comes as a page of your diary.
// That may be a year late or thirty, and after any of your other news, so it keeps to the day on
// the page. The news of 1999 can't come late.
pub data Tiding { text: Str, retort: Str, belated: Str? = none, allusion: Allusion? = none }

// What she says instead, if an earlier letter told her the piece that it harks back `to`.
pub data Allusion { to: Piece, retort: Str }

pub fn tiding(piece: Piece) -> Tiding { tidings(piece.year, piece.tone) }

// Her answer to a piece that came in its own year. She has read every line that you sent, whatever
// she made of it.
pub fn retort_to(piece: Piece, exchanges: [Exchange]) -> Str {
  words = tiding(piece)
  allusion = words.allusion else return words.retort
  was_shared = exchanges.any(it => it.reply.year < piece.year and it.tells(allusion.to))
  if was_shared { allusion.retort } else { words.retort }
}

// An old letter of hers reads as it did when it came, whatever you've sent since.
pub proof fn only_harks_back(piece: Piece, exchanges: [Exchange], count: Size) {
  require count <= exchanges.size
  require every later in exchanges[count..] { later.reply.year >= piece.year }
  claim retort_to(piece, exchanges) == retort_to(piece, exchanges[..count])
}

table tidings(year: WritingYear, tone: Tone) -> Tiding {
  1960 | :glad => Tiding {
    text: "My first firing without you, and not a blister in it.",
    retort: "Not one? You needn’t sound so surprised.",
    belated: "So you could do it without me from the very start. I shall try to be noble about it.",
  }
  1960 | :sore => Tiding {
    text: "I still lay Father’s place at table, and then feel a fool.",
    retort: "Put the cat in his chair. He’d have hated that.",
    belated: "You were no fool. The hands are always the last to be told.",
  }
  1961 | :glad => Tiding {
    text: "I’ve whitewashed the kitchen and moved into your room.",
    retort: "Mind the third floorboard. My diary’s under it.",
    belated: "My room! You’d had your eye on that window since you were six.",
  }
  1961 | :sore => Tiding {
    text: "People pick up my lids and ask where the rest is.",
    retort: "Tell them it’s in New Zealand.",
    belated: "You took the harder half of the bargain. Nobody asks a bowl where its hat is.",
  }
  1962 | :glad => Tiding {
    text: "The new carrier, Arthur, has broken nothing and blushes.",
    retort: "A man who breaks nothing! Hold on to him.",
    belated: "You noticed the breakages first and the blush second. That’s you all over.",
  }
  1962 | :sore => Tiding {
    text: "I met the boat train by mistake. I don’t know what I was thinking.",
    retort: "Oh, you goose. Did you at least get a bun?",
    belated: "I know just what you were thinking. That was always a cold platform.",
  }
  1963 | :glad => Tiding {
    text: "I married Arthur in the snow. We went to church on a tractor.",
    retort: "Married! I am drinking your health out of a slop bowl.",
    belated: "A tractor! I’d have given a year’s pots to see you climb down from it.",
  }
  1963 | :sore => Tiding {
    text: "The great frost got into the clay store and ruined ten tons.",
    retort: "Wedge it again. Frost is meant to be good for it.",
    belated: "Ten tons, and all of it dug by hand. I felt that in the small of my back.",
  }
  1964 | :glad => Tiding {
    text: "A London shop has taken six dozen, and calls them honest.",
    retort: "I should like to meet a dishonest lid.",
    belated: "Honest! That’s what London says when it means brown.",
  }
  1964 | :sore => Tiding {
    text: "No baby yet, and Mother has started knitting at me.",
    retort: "Unpick it at night, like Penelope.",
    belated: "Never was so much said with two needles. That was a hard thing to sit across from.",
  }
  1965 | :glad => Tiding {
    text: "We have a boy, Peter. He has your scowl.",
    retort: "I want it back when he’s done with it.",
    belated: "What a thing to hand a baby! Still, it was a good scowl, and had years left in it.",
  }
  1965 | :sore => Tiding {
    text: "I haven’t slept since March, and look like something dredged.",
    retort: "You always looked well in mud.",
    belated: "And you got a lid into the post that year, dredged or not. I call that heroic.",
  }
  1966 | :glad => Tiding {
    text: "We’ve struck a new seam in the top field, smooth as butter.",
    retort: "Send me a pinch. I want to taste it.",
    belated: "The top field! And we took it for a place to keep thistles.",
  }
  1966 | :sore => Tiding {
    text: "The kiln shed roof came down in the night.",
    retort: "It was only ever held up by swallows.",
    belated: "It had been threatening since the war. How like it to wait until nobody was looking.",
  }
  1967 | :glad => Tiding {
    text: "I’ve bought a skirt above the knee, and been preached about.",
    retort: "By name? I’m so proud.",
    belated: "Those knees had waited thirty years for a congregation.",
  }
  1967 | :sore => Tiding {
    text: "Everyone wants plastic. I sold eleven pots in August.",
    retort: "They’ll be back when it melts.",
    belated: "I should like the names of those eleven people, to remember in my will.",
  }
  1968 | :glad => Tiding {
    text: "I found Father’s sketchbook. He’d drawn us both, asleep.",
    retort: "Asleep was how he liked us best.",
    belated: "So he did look at us. He only had to wait until we couldn’t look back.",
  }
  1968 | :sore => Tiding {
    text: "I lost a baby in the spring. A girl. I’d have called her Hester.",
    retort: "I read that standing up, and then I had to sit on the floor.",
    belated: "I would have been so proud to share the name with her. I shall keep this page always.",
  }
  1969 | :glad => Tiding {
    text: "We watched the moon men, and I thought you didn’t seem so far.",
    retort: "We had it on the wireless. I waved, in case.",
    belated: "It took the moon to make me seem local. I’m obliged to it.",
  }
  1969 | :sore => Tiding {
    text: "The inspector has banned our lead glaze. Two hundred years!",
    retort: "It never killed anyone we liked.",
    belated: "I hope that you gave the inspector tea, and served it in the evidence.",
  }
  1970 | :glad => Tiding {
    text: "I threw a bowl, just to see. It was dreadful, and I laughed all day.",
    retort: "Stay on your own side of the bargain.",
    belated: "Poaching, and a signed confession! I’m only sorry that I missed the laughing.",
  }
  1970 | :sore => Tiding {
    text: "Arthur and I have had the same quarrel eleven times.",
    retort: "Number them, and save your breath.",
    belated: "You’d never have gone eleven rounds with anyone who didn’t matter.",
  }
  1971 | :glad => Tiding {
    text: "We have an indoor lavatory. People come to look at it.",
    retort: "I shall think of you there.",
    belated: "All those winters we crossed the yard with a candle, and it only wanted a pipe.",
  }
  1971 | :sore => Tiding {
    text: "I priced everything wrong in the new money, and lost a month’s work.",
    retort: "You never could count past a dozen.",
    belated: "So there are kitchens all over Devon where they bless your arithmetic.",
  }
  1972 | :glad => Tiding {
    text: "Peter has made a pot. It’s either a cup or a badger.",
    retort: "Keep it. It’s the best he’ll ever like one.",
    belated: "I have given it much thought, and I say badger. Anyone can make a cup.",
  }
  1972 | :sore => Tiding {
    text: "The bank has found a debt of Father’s. It’ll take me nine years.",
    retort: "So that’s what I missed by being cut out.",
    belated: "So you got the pottery, and the bill was inside it. At least the barrow was paid for.",
  }
  1973 | :glad => Tiding {
    text: "Young people with beards come to watch me work, and sigh.",
    retort: "Hand them a broom.",
    belated: "So you were a sight, like Stonehenge. I hope that you put out a saucer.",
  }
  1973 | :sore => Tiding {
    text: "They want to put the bypass through our clay field.",
    retort: "Lie down in it. You’re dressed for it.",
    belated: "All that good clay, and somebody looked at it and saw a way of getting to Plymouth.",
  }
  1974 | :glad => Tiding {
    text: "We fired by candlelight in the power cuts, and it was our best.",
    retort: "We always did better when we couldn’t see.",
    belated: "A candlelit evening, and your whole attention. No wonder that they came out glowing.",
  }
  1974 | :sore => Tiding {
    text: "Mother died in May. She kept asking what time your boat got in.",
    retort: "I have started this line six times. Thank you for being there.",
    belated: "Oh, Mother. I keep going back to the boat, and to you having to find her an answer, every time.",
  }
  1975 | :glad => Tiding {
    text: "Arthur has planted me a walnut. He says that we can wait.",
    retort: "Nobody plants a walnut who means to leave.",
    belated: "That’s as good a love letter as I ever heard of, and written with a spade.",
  }
  1975 | :sore => Tiding {
    text: "I caught sight of Mother in a shop window, and it was me.",
    retort: "Did she tell you to stand up straight?",
    belated: "What an ambush, and you only out for the shopping. They ought to frost those windows.",
  }
  1976 | :glad => Tiding {
    text: "The drought has bared the old pit, and I’m digging like a child.",
    retort: "Look out for my left boot. I lost it in 1946.",
    belated: "I can just see you down there, filthy and blissful. It took a drought to get you a holiday.",
  }
  1976 | :sore => Tiding {
    text: "The well is dry, and a crack has opened from cellar to roof.",
    retort: "Put a plant in front of it.",
    belated: "Cellar to roof! It’s the first I ever heard of that house doing things by halves.",
  }
  1977 | :glad => Tiding {
    text: "I sold nine hundred Jubilee jam-pot lids, and feel no shame.",
    retort: "God save her, and all who spoon from her.",
    belated: "Nine hundred, and not a blush! It’s the best case for the Crown that I’ve heard.",
  }
  1977 | :sore => Tiding {
    text: "A critic has called my work dependable. I went to bed.",
    retort: "Give me his address. I have some seconds to throw.",
    belated: "The sunrise is dependable, and nobody holds that against it. What an ass.",
  }
  1978 | :glad => Tiding {
    text: "They’ve hung your school prize bowl in the village hall.",
    retort: "It leaks, you know. It always did.",
    belated: "Hanging was too good for it. I only won because Mavis Yeo had mumps.",
  }
  1978 | :sore => Tiding {
    text: "Peter says he’d sooner die than be a potter.",
    retort: "So did we, most mornings.",
    belated: "That went in where the wall was thin, I know. We only ever dared say it to the cat.",
  }
  1979 | :glad => Tiding {
    text: "I’ve learned to swim, at forty-five, and have shoulders.",
    retort: "Keep going, and turn left at Panama.",
    belated: "You, who screamed at Dawlish when the sea touched your knees! I take it all back.",
  }
  1979 | :sore => Tiding {
    text: "A whole kiln has crawled, and I can’t find out why.",
    retort: "Dust. It’s always dust.",
    belated: "A whole kiln, and no reason given. I’d have kicked it for you, and gladly.",
  }
  1980 | :glad => Tiding {
    text: "The museum wants Father’s harvest jug. I felt quite proud.",
    retort: "I held the slip for that. They might mention it.",
    belated: "We were smacked for breathing near that jug, and then along comes a museum and agrees.",
  }
  1980 | :sore => Tiding {
    text: "I nearly did something foolish with a man who sells kilns.",
    retort: "Nearly is the worst of both. Was it a good kiln?",
    belated: "I have read it, and it goes no further. What a weight, for a thing that never happened.",
  }
  1981 | :glad => Tiding {
    text: "The debt is paid, and every slate is ours. We had sherry.",
    retort: "Ours! Well, yours. Have another.",
    belated: "Every slate, and you only had sherry! I’d have gone up a ladder and kissed them.",
  }
  1981 | :sore => Tiding {
    text: "My thumb has gone, and I had to learn to throw all over again.",
    retort: "It was always a bossy thumb.",
    belated: "And a lid came that year, the same as any other. I didn’t know what it had cost.",
  }
  1982 | :glad => Tiding {
    text: "I’ve matched the old yellow without lead. It took thirteen years.",
    retort: "Write it down, and not on the wall.",
    belated: "Thirteen years after one yellow. And they used to call me the stubborn one.",
  }
  1982 | :sore => Tiding {
    text: "I shouted at Peter in Father’s very words.",
    retort: "Did you say sorry? That would be a new one.",
    belated: "I can guess which words. But it troubled you enough to write down, and it never did Father.",
  }
  1983 | :glad => Tiding {
    text: "Peter has a place at Leeds, to do something with computers.",
    retort: "Do they need lids?",
    belated: "Computers! Fancy choosing a trade where nothing has to be left to dry.",
  }
  1983 | :sore => Tiding {
    text: "They’ve shut the station. You’d have to come by bus now.",
    retort: "I can still smell that waiting room.",
    belated: "I left from that platform. It never crossed my mind that it might leave too.",
  }
  1984 | :glad => Tiding {
    text: "I saw one of my lids on a stranger’s stove, worn quite smooth.",
    retort: "That’s the only review worth having.",
    belated: "Think how many dinners it takes to wear a lid smooth. You were at every one.",
  }
  1984 | :sore => Tiding {
    text: "With Peter gone, the house ticks like a cooling kiln.",
    retort: "Get a goose. You’ll long for the quiet.",
    belated: "That house always did make the most of a silence. It wanted somebody to drop a tray.",
  }
  1985 | :glad => Tiding {
    text: "Arthur took me to Venice, and admired the deliveries.",
    retort: "All that way, to watch the cabbages go by! Did you see a church?",
    belated: "Anybody might have shown you the palaces. That was a Venice that nobody else got.",
    allusion: Allusion {
      to: Piece { year: 1962, tone: :glad },
      retort: "All by water! He must have been in heaven.",
    },
  }
  1985 | :sore => Tiding {
    text: "The top field is worked out. I buy my clay in plastic bags.",
    retort: "Like sliced bread. I am sorry.",
    belated: "So it had a bottom after all. Think of it, a whole field gone out into people’s kitchens.",
  }
  1986 | :glad => Tiding {
    text: "I’ve stopped dyeing my hair, and feel let out of school.",
    retort: "I never knew you’d started.",
    belated: "All those evenings over the basin, with your head like a test tile! What a release.",
  }
  1986 | :sore => Tiding {
    text: "I counted, and I’ve made ninety thousand lids. What for?",
    retort: "Think of all the flies you’ve disappointed.",
    belated: "Never count on a bad day. I can tell you what one a year was for.",
  }
  1987 | :glad => Tiding {
    text: "The gale felled the big elm, and there was blue clay under it.",
    retort: "All those years we swung over that.",
    belated: "The sly old thing, to sit on that all through our childhood and never say.",
  }
  1987 | :sore => Tiding {
    text: "The gale took the chimney, and put it through the showroom.",
    retort: "Sell it as sculpture.",
    belated: "It had never been let in the showroom before. Thank God that you weren’t in there dusting.",
  }
  1988 | :glad => Tiding {
    text: "A girl from the college says that nobody alive makes a truer lid.",
    retort: "I could have told her that, on a good year.",
    belated: "And you put that in a diary! I’d have put it over the door, in letters a foot high.",
  }
  1988 | :sore => Tiding {
    text: "I’ve had all my top teeth out, and whistle when I say stoneware.",
    retort: "Say earthenware.",
    belated: "I am truly sorry about the teeth. I have tried not to imagine “six saucers”, and failed.",
  }
  1989 | :glad => Tiding {
    text: "I’ve had your old wheel mended, just to hear it go round.",
    retort: "Does it still say Wednesday, Wednesday?",
    belated: "Just to hear it! When I was on it, you used to beg me to oil the thing.",
  }
  1989 | :sore => Tiding {
    text: "Arthur got lost driving home, on the road he’s done for thirty years.",
    retort: "Oh, my dear. Write and tell me the worst, always.",
    belated: "On his own road. I keep thinking of you at the window that night, listening for him.",
  }
  1990 | :glad => Tiding {
    text: "Peter has a daughter, and she took hold of my thumb.",
    retort: "That’s how it starts. Get her an apron.",
    belated: "Straight for the thumb! Not a day’s training, and she knew the best tool in the house.",
  }
  1990 | :sore => Tiding {
    text: "I mixed a glaze twice over and spoiled the lot. I’m so tired.",
    retort: "Pour it away and go to bed. No glaze was ever mended after dark.",
    belated: "Never mind the glaze. It’s the last three words that I keep reading.",
    allusion: Allusion {
      to: Piece { year: 1989, tone: :sore },
      retort: "Leave the buckets. Sleep when he sleeps.",
    },
  }
  1991 | :glad => Tiding {
    text: "I scrubbed Father’s stone, and found I was telling him the news.",
    retort: "It’s the first time he’s let you finish.",
    belated: "I hope that I came into the news, and that you did behind his ears.",
  }
  1991 | :sore => Tiding {
    text: "Arthur asks me, very politely, when his wife is coming.",
    retort: "That “very politely” has kept me awake. What do you tell him?",
    belated: "It’s the politeness that I can’t bear. I don’t know how you held the pen.",
    allusion: Allusion {
      to: Piece { year: 1963, tone: :glad },
      retort: "Tell him she’s on her way, and thinks the world of him.",
    },
  }
  1992 | :glad => Tiding {
    text: "I opened the kiln on a bad day, and everything in it shone.",
    retort: "They do that. It’s almost rude.",
    belated: "I’m glad that something had the sense to shine at you that day.",
  }
  1992 | :sore => Tiding {
    text: "We buried Arthur in June. I kept looking for you at the back.",
    retort: "I should have been there. When I’d read it I put on my hat, and had nowhere to go.",
    belated: "I am so sorry. You were looking round for me, and I was doing something ordinary.",
  }
  1993 | :glad => Tiding {
    text: "I’ve let the barn to two girls who weave, and there’s singing.",
    retort: "Do they feed you? Make them.",
    belated: "Singing, in that barn! All it ever had from us was language.",
  }
  1993 | :sore => Tiding {
    text: "Peter wants me to sell up and live in his annexe.",
    retort: "An annexe is a lid for people.",
    belated: "An annexe! I expect that it was kindly meant, which is always the worst of it.",
  }
  1994 | :glad => Tiding {
    text: "I make one lid a day now, as slowly as I like.",
    retort: "That’s still three hundred and sixty-four too many for me.",
    belated: "Then I had a whole day of you that year, and took it for a lid.",
  }
  1994 | :sore => Tiding {
    text: "I’m older now than Father ever was. He was only a frightened man.",
    retort: "I’ve done that sum too.",
    belated: "Frightened. And there we were under the table, thinking that it was something we’d done.",
  }
  1995 | :glad => Tiding {
    text: "The child made a bowl and I made its lid, and they fit.",
    retort: "Anyone can do it at one bench. Now try it with an ocean in between.",
    belated: "I am trying not to be jealous of a child, for having had you at the same bench.",
    allusion: Allusion {
      to: Piece { year: 1990, tone: :glad },
      retort: "Beginner’s luck. Don’t tell her about us.",
    },
  }
  1995 | :sore => Tiding {
    text: "I can’t lift a bag of clay. I have to ask the postman.",
    retort: "Cut it in half. Pride too.",
    belated: "It was the asking that weighed, I know. You never would be helped with your coat.",
  }
  1996 | :glad => Tiding {
    text: "I found your thumbprint in a lump at the back of the old store.",
    retort: "Keep it damp. I may want it.",
    belated: "So I’d been there all along, at the back, not helping. Just like old times.",
  }
  1996 | :sore => Tiding {
    text: "I fell in the yard, and go about with Father’s stick.",
    retort: "Don’t point at things with it, as he did.",
    belated: "Those cobbles had been after you since you were four. I hate to think of you down on them.",
  }
  1997 | :glad => Tiding {
    text: "The walnut has fruited, over by Father’s bench. I sat there all day.",
    retort: "All day! That bench never got five minutes out of Father. Save me a nut.",
    belated: "You, sitting still for a whole day! That tree has done what nobody else could.",
    allusion: Allusion {
      to: Piece { year: 1975, tone: :glad },
      retort: "So Arthur was right. You could wait.",
    },
  }
  1997 | :sore => Tiding {
    text: "My eyes are clouding, and every glaze looks like weak tea.",
    retort: "Go by the feel. You always did cheat.",
    belated: "Weak tea, for you, who could tell two yellows apart at dusk. What a wretched thing to write.",
  }
  1998 | :glad => Tiding {
    text: "I’ve had my eyes done. Nobody told me that the world was so blue!",
    retort: "Don’t look in the glass until you’ve had a brandy.",
    belated: "It was blue all along. I’d have mentioned it, but I thought you knew.",
  }
  1998 | :sore => Tiding {
    text: "I dropped the last bowl you made here. I’ve kept the bits.",
    retort: "It had a thick foot. I’m glad it’s gone.",
    belated: "Thirty-nine years of use, and mourned at the end. No bowl of mine has done better.",
  }
  1999 | :glad => Tiding {
    text: "I’ve bought a ticket, Hess. I land on the second of January.",
    retort: "I shall be the one holding a bowl.",
  }
  1999 | :sore => Tiding {
    text: "I’ve let the kiln go out. This is the last lid.",
    retort: "Then I’ll put something good under it.",
  }
}
