// How each fact is put into words. You may miss any number of changes, so each piece of news has to
// make sense to someone who never heard the one before it.
import ../rules/facts { Fact }

// `summary` goes in your picture, and `assumed` in your letter. She writes `news` when she first
// tells you, and `still` when you have it right already.
pub data Wording { summary: Str, assumed: Str, news: Str, still: Str }

pub table wording(fact: Fact) -> Wording {
  :porridge_bowls   => Wording {
    summary: "Porridge bowls",
    assumed: "I suppose it’s porridge bowls by the dozen.",
    news: "I’m making porridge bowls, the shape we learned on.",
    still: "Porridge bowls, yes. People will keep having breakfast.",
  }
  :salt_bowls       => Wording {
    summary: "Salt bowls, for her bad wrists",
    assumed: "Go gently with those wrists, and keep to salts.",
    news: "My wrists have gone bad, and I can manage nothing but little salt bowls.",
    still: "Only salts, still. The wrists won’t have more.",
  }
  :tea_bowls        => Wording {
    summary: "Tea bowls",
    assumed: "I picture you among your tea bowls.",
    news: "A potter came through from Japan, and now I make only tea bowls.",
    still: "Tea bowls still. I may get one right yet.",
  }
  :soup_bowls       => Wording {
    summary: "Soup bowls, for the railways",
    assumed: "Don’t let the railways wear you out with soup.",
    news: "I throw soup bowls for the railways, six hundred a month, all alike.",
    still: "Soup bowls, God help me. The passengers steal them.",
  }
  :fruit_bowls      => Wording {
    summary: "Fruit bowls",
    assumed: "I like to think of your bowls full of peaches.",
    news: "Fruit lies rotting in the road here, so I’ve taken to making bowls for it.",
    still: "Fruit bowls, yes, and the wasps to go with them.",
  }
  :mixing_bowls     => Wording {
    summary: "Mixing bowls",
    assumed: "I expect half Nelson beats its eggs in your bowls.",
    news: "It’s mixing bowls now. Every bride in the district gets one.",
    still: "Mixing bowls as ever. They outlast the marriages.",
  }
  :bread_bowls      => Wording {
    summary: "Great bread bowls",
    assumed: "Mind your back, lifting those bread bowls.",
    news: "I’m throwing bread bowls you could bath a baby in.",
    still: "Still the big ones. I have arms like a shearer.",
  }
  :red_clay         => Wording {
    summary: "Red earthenware",
    assumed: "We must both have the same red under our nails.",
    news: "I’ve found a red clay so like ours that I could have wept.",
    still: "Red clay, yes. It’s in all the towels.",
  }
  :stoneware        => Wording {
    summary: "Grey stoneware",
    assumed: "I trust the stoneware is behaving.",
    news: "I’ve built an oil kiln and gone over to stoneware. It rings like a bell.",
    still: "Stoneware still. It’s like working with a sensible friend.",
  }
  :porcelain        => Wording {
    summary: "Porcelain, which cracks",
    assumed: "I hope the porcelain is cracking less.",
    news: "I am trying porcelain. Seven in ten crack, and I lie awake listening to them.",
    still: "Porcelain, yes, and it still hates me.",
  }
  :river_clay       => Wording {
    summary: "River clay that she digs",
    assumed: "I see you in the river with your spade.",
    news: "I dig my own clay now, a yellow stuff, from a bend of the Maitai.",
    still: "Still digging. I found an eel in the last lot.",
  }
  :black_clay       => Wording {
    summary: "Black ironsand clay",
    assumed: "Are your hands ever clean of that black sand?",
    news: "I wedge ironsand into the clay, and it fires as black as a Bible.",
    still: "Black as ever. The postman won’t shake hands.",
  }
  :scraps           => Wording {
    summary: "Other potters’ scraps",
    assumed: "I hate to think of you making do with scraps.",
    news: "I can’t afford clay. I go round the other potters for their slops.",
    still: "Scraps still. Don’t send money.",
  }
  :honey            => Wording {
    summary: "Honey glaze",
    assumed: "I can smell that honey glaze from here.",
    news: "I dip everything in the old honey glaze, out of Mother’s notebook.",
    still: "Honey, yes. Why look further?",
  }
  :tenmoku          => Wording {
    summary: "Black tenmoku",
    assumed: "I imagine your shelves all black and shining.",
    news: "My glaze is a tenmoku now, black as treacle and rusty at the rim.",
    still: "Tenmoku still. I can see my face in it, worse luck.",
  }
  :celadon          => Wording {
    summary: "Green celadon",
    assumed: "I saw your celadon in the estuary this morning.",
    news: "I’ve got a celadon at last, the green of the sea over sand.",
    still: "Celadon, yes. I haven’t come to the bottom of it.",
  }
  :cobalt           => Wording {
    summary: "Cobalt blue, because it sells",
    assumed: "I suppose they still make you do it all in blue.",
    news: "It’s all cobalt blue here. I loathe it, and it’s all that they’ll buy.",
    still: "Blue, blue, blue. I dream in it.",
  }
  :wood_ash         => Wording {
    summary: "Apple-ash glaze",
    assumed: "I hope the orchards are keeping you in ash.",
    news: "I glaze with the ash of apple prunings. It runs like wet straw.",
    still: "Apple ash still. The neighbours save me their bonfires.",
  }
  :tin_white        => Wording {
    summary: "Plain tin white",
    assumed: "I think of all your white bowls in a row.",
    news: "I’ve given up colour. Everything is tin white, and it’s such a rest.",
    still: "White, yes. There are more kinds than you’d think.",
  }
  :copper_red       => Wording {
    summary: "A copper red that fails",
    assumed: "May the copper red come right this year.",
    news: "I’m chasing copper red. It comes out liver, kiln after kiln.",
    still: "Liver again. I can’t leave it alone.",
  }
  :bakery           => Wording {
    summary: "A room over a bakery",
    assumed: "I hope it’s snug over the bakery.",
    news: "I have a room over a bakery, and the floor is warm by four in the morning.",
    still: "Still over the bakery, and getting stout on the smell.",
  }
  :orchard          => Wording {
    summary: "A cottage in an orchard",
    assumed: "Your orchard must be in blossom as I write.",
    news: "I live in a pickers’ cottage, with apples knocking on the roof.",
    still: "The orchard’s just the same, and so is the leak.",
  }
  :villa            => Wording {
    summary: "A damp villa in town",
    assumed: "I hope you’ve got the better of the damp.",
    news: "I’m in a villa in town, with a mortgage and mushrooms in the hall.",
    still: "Still the villa. The damp has reached the picture rail.",
  }
  :caravan          => Wording {
    summary: "A borrowed caravan",
    assumed: "I worry about you in that caravan.",
    news: "I lost the house. I’m in a borrowed caravan, in somebody’s paddock.",
    still: "The caravan, yes. One gets used to stooping.",
  }
  :valley           => Wording {
    summary: "A commune up the valley",
    assumed: "Remember me to everyone up the valley.",
    news: "I’ve moved up the valley with eleven others. We have meetings about lentils.",
    still: "Still up the valley. The lentil question is not settled.",
  }
  :beach            => Wording {
    summary: "A shack on the beach",
    assumed: "I can almost hear the tide under your floor.",
    news: "I live in a shack at Ruby Bay. At spring tides I put the cat on the table.",
    still: "The sea hasn’t had the house yet.",
  }
  :single           => Wording {
    summary: "Nobody, and glad of it",
    assumed: "I take it that no man has been found good enough.",
    news: "There is nobody, and I have the whole bed.",
    still: "Nobody, thank you, and no vacancy.",
  }
  :pining           => Wording {
    summary: "In love with a married man",
    assumed: "I think of you, and of him who can’t be named.",
    news: "I’m in love with a man who has a wife. I’ve told no one. Burn this.",
    still: "It goes on. He says after Christmas.",
  }
  :courting         => Wording {
    summary: "Walking out with Tom",
    assumed: "Is Tom still finding reasons to call?",
    news: "A man called Tom brings my firewood, far more than I could ever burn.",
    still: "Tom calls, yes. The woodpile is over the eaves.",
  }
  :married          => Wording {
    summary: "Married to Tom",
    assumed: "Give my love to Tom.",
    news: "I am a married woman. He’s called Tom, he cuts wood, and he whistles.",
    still: "Tom sends his, and is whistling as I write.",
  }
  :strained         => Wording {
    summary: "Barely speaking to Tom",
    assumed: "I hope things are no worse between you and Tom.",
    news: "My husband, Tom, and I haven’t spoken since Easter, except about the gutters.",
    still: "No worse. No better. He eats in the shed.",
  }
  :mended           => Wording {
    summary: "Happy again with Tom",
    assumed: "I’m so glad that you and Tom held on.",
    news: "I came near to leaving Tom, my husband. I didn’t, and now we go dancing.",
    still: "We’re well. He treads on my feet every Friday.",
  }
  :parted           => Wording {
    summary: "Parted from Tom",
    assumed: "It must be quiet there without Tom.",
    news: "My marriage is over. Tom took the truck and left me the woodpile.",
    still: "Quiet, yes. I saw him in town, and we nodded.",
  }
  :widowed          => Wording {
    summary: "Tom’s widow",
    assumed: "I know you must miss Tom every day.",
    news: "Tom, my husband, is dead. He sat down by the woodpile and that was all.",
    still: "Every day. I still glaze two mugs.",
  }
  :alone            => Wording {
    summary: "Alone, and at peace",
    assumed: "I envy you your own company.",
    news: "I’ve done with love, and I find that I’m excellent company.",
    still: "Alone, yes, and eating toast when I like.",
  }
  :ruth             => Wording {
    summary: "Living with Ruth",
    assumed: "Give my love to Ruth.",
    news: "Ruth isn’t my lodger, whatever people say. I have never been so happy.",
    still: "Ruth says that you sound the sensible one.",
  }
  :nursing_ruth     => Wording {
    summary: "Nursing Ruth",
    assumed: "I hope Ruth has more good days than bad.",
    news: "Ruth, whom I love, is very ill. The hospital has me down as a friend.",
    still: "Some good days. I warm her plate in the kiln.",
  }
  :childless        => Wording {
    summary: "No children, no hurry",
    assumed: "How free you must be, with nobody underfoot.",
    news: "No children, before you ask. The pots are trouble enough.",
    still: "Nobody underfoot, and I sleep till eight.",
  }
  :longing          => Wording {
    summary: "Longing for a child",
    assumed: "I won’t ask about babies. I only think of you.",
    news: "I did want a child, you know. I cross the road from prams.",
    still: "Thank you for not asking.",
  }
  :baby             => Wording {
    summary: "A baby, Anna",
    assumed: "Kiss baby Anna for me.",
    news: "I have a daughter! Anna. She sleeps in a drawer and eats clay.",
    still: "Anna is kissed, and was sticky.",
  }
  :schoolgirl       => Wording {
    summary: "Anna, at school",
    assumed: "I hope Anna is getting on at school.",
    news: "My Anna goes to school barefoot, and corrects my vowels.",
    still: "Anna is top in sums. We can’t think where she gets it.",
  }
  :teenager         => Wording {
    summary: "Anna, slamming doors",
    assumed: "Courage with Anna. We slammed doors too.",
    news: "My daughter Anna is taller than I am, and says that I smell of mud.",
    still: "The door is off its hinges now, which helps.",
  }
  :daughter_gone    => Wording {
    summary: "Anna, gone and not writing",
    assumed: "I hope there’s been some word from Anna.",
    news: "My daughter Anna has gone to Sydney and doesn’t write. I know where she gets it.",
    still: "No word. I keep her bed aired.",
  }
  :daughter_potting => Wording {
    summary: "Anna, at the next wheel",
    assumed: "How fine to have Anna at the next wheel.",
    news: "My daughter Anna has the wheel next to mine. She’s best at lids, like you.",
    still: "Anna’s here, and telling me that I’m doing it wrong.",
  }
  :grandson         => Wording {
    summary: "A grandson, Frank",
    assumed: "Tell little Frank that his great-aunt says hello.",
    news: "My Anna has a boy of her own. He’s called Frank, and you may guess who for.",
    still: "Frank says hello, and have you any stamps.",
  }
  :apprentice       => Wording {
    summary: "An apprentice, Danny",
    assumed: "I hope young Danny is earning his keep.",
    news: "A boy called Danny came to sweep, and stayed. I’ve bought him boots.",
    still: "Danny eats like a kiln and throws like an angel.",
  }
  :apprentice_gone  => Wording {
    summary: "Missing Danny, who left",
    assumed: "The workshop must seem large without Danny.",
    news: "Danny, the boy I trained, has set up on his own. I still cook for two.",
    still: "Very large. He sent a card.",
  }
  :saturday_class   => Wording {
    summary: "A Saturday class of children",
    assumed: "Good luck with your Saturday infants.",
    news: "I teach the local children on Saturdays. We are overrun with clay hedgehogs.",
    still: "Saturdays go on. So do the hedgehogs.",
  }
  :plait            => Wording {
    summary: "A long dark plait",
    assumed: "Keep that plait out of the wheel.",
    news: "I look just as you left me, plait and all.",
    still: "The plait is safe. I tuck it down my collar.",
  }
  :cropped          => Wording {
    summary: "Hair cropped short",
    assumed: "I’m getting used to you with short hair.",
    news: "I enclose a snap. Yes, it’s all off. It caught in the wheel once too often.",
    still: "Still cropped. I do it with the cutting wire.",
  }
  :sunburnt         => Wording {
    summary: "Sunburnt, in a headscarf",
    assumed: "I suppose you’re as brown as a teapot.",
    news: "I enclose a snap. The brown person in the headscarf is me.",
    still: "Browner, if anything.",
  }
  :spectacles       => Wording {
    summary: "Spectacles, resented",
    assumed: "Do wear your spectacles, Hess.",
    news: "I enclose a snap. I have spectacles, and can see what’s wrong with everything.",
    still: "I wear them. I don’t have to like them.",
  }
  :ill              => Wording {
    summary: "Thin, from the treatment",
    assumed: "Eat something, and let people help you.",
    news: "They found a lump. I’m thin and bald, and I didn’t want you to picture it.",
    still: "I’m eating. I’m still here.",
  }
  :grey             => Wording {
    summary: "Gone grey",
    assumed: "Grey must suit you. It did Mother.",
    news: "I enclose a snap. I’ve gone grey all over, like a good stoneware.",
    still: "Grey, yes, and people give me their seats.",
  }
  :white            => Wording {
    summary: "White-haired",
    assumed: "I try to imagine you with white hair.",
    news: "I enclose a snap. I don’t know who the white-haired party is.",
    still: "White as slip.",
  }
  :for_use          => Wording {
    summary: "Pots are for using",
    assumed: "As you always say, a pot is for using.",
    news: "A pot is for using, and anyone who puts mine in a cabinet is a fool.",
    still: "For using, yes. I’m glad that one of us listens.",
  }
  :for_art          => Wording {
    summary: "Pots are art",
    assumed: "I tell everyone that my sister is an artist.",
    news: "Don’t laugh, but I think a bowl is sculpture. I have started signing them.",
    still: "An artist, yes. I’ve bought the hat.",
  }
  :for_money        => Wording {
    summary: "Pots are a living, no more",
    assumed: "I know that it’s only a living to you.",
    news: "Pots are a way of paying the grocer. I can’t think why we made such a fuss.",
    still: "A living. Just about.",
  }
  :for_protest      => Wording {
    summary: "Pots should protest",
    assumed: "I suppose you’re still firing for the cause.",
    news: "A pot should take sides. Mine all say NO BOMBS underneath.",
    still: "Still at it. I was very nearly arrested.",
  }
  :for_nothing      => Wording {
    summary: "She can’t see the point",
    assumed: "I hope the point of it all comes back to you.",
    news: "I sit at the wheel and can’t think why the world needs another bowl.",
    still: "It hasn’t come back. I throw them anyway.",
  }
  :for_prayer       => Wording {
    summary: "Throwing is a kind of prayer",
    assumed: "I think of you at the wheel, at your prayers.",
    news: "I couldn’t say this to anyone else, but I think that centring clay is prayer.",
    still: "Yes. I still don’t know who to.",
  }
  :unforgiven       => Wording {
    summary: "She won’t forgive Father",
    assumed: "I shan’t ask you to forgive Father.",
    news: "Father left you the pottery and me the barrow, and I shall never forgive him.",
    still: "Good. Don’t.",
  }
  :forgotten        => Wording {
    summary: "She never thinks of Father",
    assumed: "I’m glad that Father doesn’t trouble you now.",
    news: "Do you know, I haven’t thought of Father in a year. I’ve mislaid his picture.",
    still: "Who? There, you see.",
  }
  :missed           => Wording {
    summary: "She misses Father",
    assumed: "I know how you miss Father.",
    news: "I smelt Father’s tobacco in the street, and followed a stranger for a mile.",
    still: "I do. Isn’t it stupid?",
  }
  :echoed           => Wording {
    summary: "She’s turning into Father",
    assumed: "Do you still catch Father’s voice in yours?",
    news: "I broke a sound pot for being dull, and heard Father say it. I’m turning into him.",
    still: "Daily. I’ve even got the cough.",
  }
  :forgiven         => Wording {
    summary: "She has forgiven Father",
    assumed: "I’m glad you’ve made your peace with Father.",
    news: "I think Father left me nothing so that I’d go. I’ve put flowers by his picture.",
    still: "Yes. It leaves such a lot of room.",
  }
  :back_soon        => Wording {
    summary: "Home in a year or two",
    assumed: "I’m keeping your wheel oiled for you.",
    news: "I’ll be home in a year or two. I haven’t even unpacked the big case.",
    still: "Do. A year or two, at the most.",
  }
  :homesick         => Wording {
    summary: "Sick for home",
    assumed: "I wish I could post you some Devon rain.",
    news: "I’m so homesick that I go down to the wharf to read the names on the ships.",
    still: "So do I. Even the mud.",
  }
  :some_day         => Wording {
    summary: "Home some day, perhaps",
    assumed: "You’ll come when you can, I know.",
    news: "I’ll come home some day, I expect. The case is on top of the cupboard.",
    still: "Some day, yes. Not this one.",
  }
  :rooted           => Wording {
    summary: "She’s staying for good",
    assumed: "I know that your home is there now.",
    news: "I’m not coming back. I’ve planted geraniums in the big case.",
    still: "It is. Thank you for saying so.",
  }
  :afraid           => Wording {
    summary: "Afraid to come back",
    assumed: "You needn’t come until you can bear to.",
    news: "I bought a ticket home and didn’t use it. What if we had nothing to say?",
    still: "Not yet. I’ve roped the case shut.",
  }
  :come_here        => Wording {
    summary: "She wants you to come to her",
    assumed: "I’m putting by for the fare, as you asked.",
    news: "I shan’t cross the world again, so you must. I’ve bought a spare pillow.",
    still: "Put by faster. The pillow’s waiting.",
  }
}
