// How each fact is put into words. You may miss any number of changes, so each piece of news has to
// make sense to someone who never heard the one before it. And she denies a fact once it's over, so
// its summary and the line that assumes it have to say something that ends with it. Beside its
// topic's denial, that line mustn't suggest anything untrue of any fact that can follow.
import ../rules/facts { Fact }

// `summary` goes in your picture, and `assumed` in your letter. She writes `news` when she first
// tells you, and `still` when you have it right already. She writes `again` when it has come back,
// whether you asked or assumed, and it mustn't give away what came between.
pub data Wording { summary: Str, assumed: Str, news: Str, still: Str, again: Str = plainly_again }

// This is only for facts that can't come back. Each one that can has words of its own.
pub const plainly_again = "That’s so again, though it hasn’t been all along."

pub table wording(fact: Fact) -> Wording {
  :porridge_bowls   => Wording {
    summary: "Porridge bowls",
    assumed: "I suppose it’s porridge bowls by the dozen.",
    news: "I’m making porridge bowls, the shape we learned on.",
    still: "Porridge bowls, yes. People will keep having breakfast.",
    again: "I’m back to porridge bowls, after some years off them. My hands remembered.",
  }
  :salt_bowls       => Wording {
    summary: "Salt bowls, for her bad wrists",
    assumed: "I expect it’s all little salts with you.",
    news: "My wrists have gone bad, and I can manage nothing but little salt bowls.",
    still: "Only salts, still. The wrists won’t have more.",
    again: "It’s salt bowls again. My wrists let me off for a time, and then thought better of it.",
  }
  :tea_bowls        => Wording {
    summary: "Tea bowls",
    assumed: "I picture you among your tea bowls.",
    news: "A potter came through from Japan, and now I make only tea bowls.",
    still: "Tea bowls still. I may get one right yet.",
    again: "I gave up tea bowls for a time, and now I’m at them again. They hadn’t finished with me.",
  }
  :soup_bowls       => Wording {
    summary: "Soup bowls, for the railways",
    assumed: "No doubt the railways are wearing you out with soup.",
    news: "I throw soup bowls for the railways, six hundred a month, all alike.",
    still: "Soup bowls, God help me. The passengers steal them.",
    again: "Soup bowls again. I got away from the railways for a time, but they found me.",
  }
  :fruit_bowls      => Wording {
    summary: "Fruit bowls",
    assumed: "I like to think of your bowls full of peaches.",
    news: "Fruit lies rotting in the road here, so I’ve taken to making bowls for it.",
    still: "Fruit bowls, yes, and the wasps to go with them.",
    again: "I’ve gone back to fruit bowls, after some years off them. The wasps are delighted.",
  }
  :mixing_bowls     => Wording {
    summary: "Mixing bowls",
    assumed: "I expect half Nelson beats its eggs in your bowls.",
    news: "It’s mixing bowls now. Every bride in the district gets one.",
    still: "Mixing bowls as ever. They outlast the marriages.",
    again: "Mixing bowls again. I’d left off making them, but there’s a new crop of brides.",
  }
  :bread_bowls      => Wording {
    summary: "Great bread bowls",
    assumed: "Mind your back, lifting those bread bowls.",
    news: "I’m throwing bread bowls you could bath a baby in.",
    still: "Still the big ones. I have arms like a shearer.",
    again: "I’m back on the big bread bowls. I gave them up for a time, and my arms had forgotten.",
  }
  :red_clay         => Wording {
    summary: "Red earthenware",
    assumed: "We must both have the same red under our nails.",
    news: "I’ve found a red clay so like ours that I could have wept.",
    still: "Red clay, yes. It’s in all the towels.",
    again: "I strayed from the red clay, and have come back to it. So much for the new towels.",
  }
  :stoneware        => Wording {
    summary: "Grey stoneware",
    assumed: "I trust the stoneware is behaving.",
    news: "I’ve built an oil kiln and gone over to stoneware. It rings like a bell.",
    still: "Stoneware still. It’s like working with a sensible friend.",
    again: "I’m back with stoneware, after some years apart. It has been too polite to mention them.",
  }
  :porcelain        => Wording {
    summary: "Porcelain, which cracks",
    assumed: "I think of you lying awake over the porcelain.",
    news: "I am trying porcelain. Seven in ten crack, and I lie awake listening to them.",
    still: "Porcelain, yes, and it still hates me.",
    again: "I swore off porcelain, and kept my word for years. Now I’m at it again, and it cracks.",
  }
  :river_clay       => Wording {
    summary: "River clay that she digs",
    assumed: "I see you in the river with your spade.",
    news: "I dig my own clay now, a yellow stuff, from a bend of the Maitai.",
    still: "Still digging. I found an eel in the last lot.",
    again: "I’m digging river clay again. The spade had hung idle long enough to rust.",
  }
  :black_clay       => Wording {
    summary: "Black ironsand clay",
    assumed: "Are your hands ever clean of that black sand?",
    news: "I wedge ironsand into the clay, and it fires as black as a Bible.",
    still: "Black as ever. The postman won’t shake hands.",
    again: "I’ve gone back to the black ironsand. I was off it so long that my nails came clean.",
  }
  :scraps           => Wording {
    summary: "Other potters’ scraps",
    assumed: "I hate to think of you making do with scraps.",
    news: "I can’t afford clay. I go round the other potters for their slops.",
    still: "Scraps still. Don’t send money.",
    again: "I’m down to other potters’ scraps again. For a while I didn’t have to beg.",
  }
  :honey            => Wording {
    summary: "Honey glaze",
    assumed: "I can smell that honey glaze from here.",
    news: "I dip everything in the old honey glaze, out of Mother’s notebook.",
    still: "Honey, yes. Why look further?",
    again: "I put the honey glaze away for some years, and now I have it out again. Mother would crow.",
  }
  :tenmoku          => Wording {
    summary: "Black tenmoku",
    assumed: "I imagine your shelves all black and shining.",
    news: "My glaze is a tenmoku now, black as treacle and rusty at the rim.",
    still: "Tenmoku still. I can see my face in it, worse luck.",
    again: "I’ve gone back to tenmoku, after some years off it. I’d forgotten how black it is.",
  }
  :celadon          => Wording {
    summary: "Green celadon",
    assumed: "I saw your celadon in the estuary this morning.",
    news: "I’ve got a celadon at last, the green of the sea over sand.",
    still: "Celadon, yes. I haven’t come to the bottom of it.",
    again: "Celadon again. I let it go for a time, and it has come back in like the tide.",
  }
  :cobalt           => Wording {
    summary: "Cobalt blue, because it sells",
    assumed: "I suppose they still make you do it all in blue.",
    news: "It’s all cobalt blue here. I loathe it, and it’s all that they’ll buy.",
    still: "Blue, blue, blue. I dream in it.",
    again: "It’s cobalt again. I got free of it for a while, but they will have their blue.",
  }
  :wood_ash         => Wording {
    summary: "Apple-ash glaze",
    assumed: "I hope the orchards are keeping you in ash.",
    news: "I glaze with the ash of apple prunings. It runs like wet straw.",
    still: "Apple ash still. The neighbours save me their bonfires.",
    again: "I’m back to apple ash, after some years without. I’ve had to remind the neighbours.",
  }
  :tin_white        => Wording {
    summary: "Plain tin white",
    assumed: "I think of all your white bowls in a row.",
    news: "I’ve given up colour. Everything is tin white, and it’s such a rest.",
    still: "White, yes. There are more kinds than you’d think.",
    again: "I left the tin white for a time, and have come back to it as one does to clean sheets.",
  }
  :copper_red       => Wording {
    summary: "A copper red that fails",
    assumed: "I dare say you’re still after that copper red.",
    news: "I’m chasing copper red. It comes out liver, kiln after kiln.",
    still: "Liver again. I can’t leave it alone.",
    again: "I gave up copper red for some years, and now I’m chasing it again. Liver, so far.",
  }
  :bakery           => Wording {
    summary: "A room over a bakery",
    assumed: "I hope it’s snug over the bakery.",
    news: "I have a room over a bakery, and the floor is warm by four in the morning.",
    still: "Still over the bakery, and getting stout on the smell.",
  }
  :orchard          => Wording {
    summary: "A cottage in an orchard",
    assumed: "Your orchard must be in blossom as I write.",
    news: "I live in a pickers’ cottage, with apples knocking on the roof.",
    still: "The orchard’s just the same, and so is the leak.",
    again: "I moved away from the orchard, and now I’m back in a cottage among the apples.",
  }
  :villa            => Wording {
    summary: "A damp villa in town",
    assumed: "I picture you at war with the damp.",
    news: "I’m in a villa in town, with a mortgage and mushrooms in the hall.",
    still: "Still the villa. The damp has reached the picture rail.",
    again: "I’m in a villa in town again, after some years elsewhere. It is damp, of course.",
  }
  :caravan          => Wording {
    summary: "A borrowed caravan",
    assumed: "I worry about you in that caravan.",
    news: "I lost the house. I’m in a borrowed caravan, in somebody’s paddock.",
    still: "The caravan, yes. One gets used to stooping.",
    again: "I’m in a borrowed caravan again. I did get out for a while, which makes it worse.",
  }
  :valley           => Wording {
    summary: "A commune up the valley",
    assumed: "Remember me to everyone up the valley.",
    news: "I’ve moved up the valley with eleven others. We have meetings about lentils.",
    still: "Still up the valley. The lentil question is not settled.",
    again: "I left the valley for some years, and now I’m back. They held a meeting about it.",
  }
  :beach            => Wording {
    summary: "A shack on the beach",
    assumed: "I can almost hear the tide under your floor.",
    news: "I live in a shack at Ruby Bay. At spring tides I put the cat on the table.",
    still: "The sea hasn’t had the house yet.",
    again: "I’m in a shack on the beach again. I tried living elsewhere, and missed the noise.",
  }
  :single           => Wording {
    summary: "Nobody yet, and glad of it",
    assumed: "I dare say you’re as heart-whole as ever.",
    news: "There is nobody, and I have the whole bed.",
    still: "Quite whole, thank you, and no vacancy.",
  }
  :pining           => Wording {
    summary: "In love with a married man",
    assumed: "I think of you, and of him who can’t be named.",
    news: "I’m in love with a man who has a wife. I’ve told no one. Burn this.",
    still: "It goes on. He says after Christmas.",
  }
  :courting         => Wording {
    summary: "Walking out with Tom",
    assumed: "I take it you and Tom are still at the firewood stage.",
    news: "A man called Tom brings my firewood, far more than I could ever burn.",
    still: "Tom calls, yes. The woodpile is over the eaves.",
  }
  :married          => Wording {
    summary: "Married to Tom, with no quarrels",
    assumed: "I picture you and Tom going on just as you began.",
    news: "I am a married woman. He’s called Tom, he cuts wood, he whistles, and we never quarrel.",
    still: "Just the same. Tom sends his love, and is whistling as I write.",
  }
  :strained         => Wording {
    summary: "With Tom, but barely speaking",
    assumed: "I suppose you and Tom are where you were that Easter.",
    news: "My husband, Tom, and I haven’t spoken since Easter, except about the gutters.",
    still: "No worse. No better. He eats in the shed.",
  }
  :mended           => Wording {
    summary: "Happy again with Tom",
    assumed: "I think of you and Tom at your dancing.",
    news: "I came near to leaving Tom, my husband. I didn’t, and now we go dancing.",
    still: "We’re well. He treads on my feet every Friday.",
  }
  :parted           => Wording {
    summary: "Parted from Tom, and lonely",
    assumed: "I think of you, getting through those long evenings.",
    news: "My marriage is over. Tom took the truck and left me the woodpile. The evenings are long.",
    still: "They’re long, yes. I saw Tom in town, and we nodded.",
  }
  :widowed          => Wording {
    summary: "Mourning Tom",
    assumed: "I know you must miss Tom every day.",
    news: "Tom, my husband, is dead. He sat down by the woodpile and that was all.",
    still: "Every day. I still glaze two mugs.",
  }
  :alone            => Wording {
    summary: "Alone, and at peace",
    assumed: "I suppose your days run on in their own quiet groove.",
    news: "I’ve done with love, and I find that I’m excellent company.",
    still: "Alone, yes, and eating toast when I like.",
  }
  :ruth             => Wording {
    summary: "An easy life with Ruth",
    assumed: "I expect one day is much like another, for you and Ruth.",
    news: "Ruth isn’t my lodger, whatever people say. I have never been so happy.",
    still: "Blessedly. Ruth says that you sound the sensible one.",
    again: "Life with Ruth is easy again. It hasn’t been all along, and I’ll leave it at that.",
  }
  :nursing_ruth     => Wording {
    summary: "Nursing Ruth",
    assumed: "I expect you fit the pots round Ruth’s appointments.",
    news: "Ruth, whom I love, is very ill. The hospital has me down as a friend.",
    still: "I do. She has some good days. I warm her plate in the kiln.",
    again: "I’m nursing Ruth again. For a time I didn’t have to, and I’d put the tray away.",
  }
  :childless        => Wording {
    summary: "No children, no hurry",
    assumed: "I take it your views on the young are those you sailed with.",
    news: "No children, before you ask. The pots are trouble enough.",
    still: "They are. Nobody underfoot, and I sleep till eight.",
  }
  :longing          => Wording {
    summary: "Longing for a child",
    assumed: "I know that prams are a sore point, and I shan’t ask.",
    news: "I did want a child, you know. I cross the road from prams.",
    still: "Thank you for not asking.",
  }
  :baby             => Wording {
    summary: "A baby, Anna",
    assumed: "I suppose Anna is still a babe in arms.",
    news: "I have a daughter! Anna. She sleeps in a drawer and eats clay.",
    still: "She is, and very sticky.",
  }
  :schoolgirl       => Wording {
    summary: "Little Anna, at school",
    assumed: "I picture little Anna, no bigger than her satchel.",
    news: "My Anna goes to school barefoot, and corrects my vowels.",
    still: "Anna is top in sums. We can’t think where she gets it.",
  }
  :teenager         => Wording {
    summary: "Anna, slamming doors",
    assumed: "I dare say Anna is still at the door-slamming age.",
    news: "My daughter Anna is taller than I am, and says that I smell of mud.",
    still: "The door is off its hinges now, which helps.",
  }
  :daughter_gone    => Wording {
    summary: "Anna, gone and not writing",
    assumed: "I take it that matters stand as they did, with Anna away.",
    news: "My daughter Anna has gone to Sydney and doesn’t write. I know where she gets it.",
    still: "No word. I keep her bed aired.",
  }
  :daughter_potting => Wording {
    summary: "Anna, at the next wheel",
    assumed: "I suppose Anna spends all her days at the next wheel.",
    news: "My daughter Anna has the wheel next to mine. She’s best at lids, like you.",
    still: "Anna’s here, and telling me that I’m doing it wrong.",
  }
  :grandson         => Wording {
    summary: "A grandson, Frank",
    assumed: "Tell little Frank that his great-aunt says hello.",
    news: "My Anna has a boy of her own. He’s called Frank, and you may guess who for.",
    still: "Frank says hello, and have you any stamps.",
  }
  :apprentice       => Wording {
    summary: "An apprentice, Danny",
    assumed: "I expect young Danny is still learning the trade.",
    news: "A boy called Danny came to sweep, and stayed. I’ve bought him boots.",
    still: "Danny eats like a kiln and throws like an angel.",
  }
  :apprentice_gone  => Wording {
    summary: "Missing Danny, who left",
    assumed: "I expect you still cook Danny’s share, from habit.",
    news: "Danny, the boy I trained, has set up on his own. I still cook for two.",
    still: "I do, and eat it. He sent a card.",
  }
  :saturday_class   => Wording {
    summary: "A Saturday class of children",
    assumed: "Good luck with your Saturday infants.",
    news: "I teach the local children on Saturdays. We are overrun with clay hedgehogs.",
    still: "Saturdays go on. So do the hedgehogs.",
  }
  :plait            => Wording {
    summary: "A long dark plait",
    assumed: "Keep that plait out of the wheel.",
    news: "I look just as you left me, plait and all.",
    still: "The plait is safe. I tuck it down my collar.",
  }
  :cropped          => Wording {
    summary: "Hair cropped short",
    assumed: "I’m getting used to you with short hair.",
    news: "I enclose a snap. Yes, it’s all off. It caught in the wheel once too often.",
    still: "Still cropped. I do it with the cutting wire.",
  }
  :sunburnt         => Wording {
    summary: "Sunburnt, in a headscarf",
    assumed: "I suppose you’re as brown as a teapot.",
    news: "I enclose a snap. The brown person in the headscarf is me.",
    still: "Browner, if anything.",
  }
  :spectacles       => Wording {
    summary: "Spectacles, resented",
    assumed: "No doubt you’re still sulking at the optician, Hess.",
    news: "I enclose a snap. I have spectacles, and can see what’s wrong with everything.",
    still: "I wear the things. I don’t have to like them.",
  }
  :ill              => Wording {
    summary: "Thin, from the treatment",
    assumed: "I think of you on your treatment days.",
    news: "They found a lump. I’m thin and bald, and I didn’t want you to picture it.",
    still: "They go on. I’m eating, and I’m still here.",
  }
  :grey             => Wording {
    summary: "Gone grey",
    assumed: "Grey must suit you. It did Mother.",
    news: "I enclose a snap. I’ve gone grey all over, like a good stoneware.",
    still: "Grey, yes, and people give me their seats.",
  }
  :white            => Wording {
    summary: "White-haired",
    assumed: "I try to imagine you with white hair.",
    news: "I enclose a snap. I don’t know who the white-haired party is.",
    still: "White as slip.",
  }
  :for_use          => Wording {
    summary: "Pots are for using",
    assumed: "As you always say, a pot is for using.",
    news: "A pot is for using, and anyone who puts mine in a cabinet is a fool.",
    still: "For using, yes. I’m glad that one of us listens.",
    again: "I’ve come back to thinking that pots are for using. For a while I didn’t.",
  }
  :for_art          => Wording {
    summary: "Pots are art",
    assumed: "I tell everyone that my sister is an artist.",
    news: "Don’t laugh, but I think a bowl is sculpture. I have started signing them.",
    still: "An artist, yes. I’ve bought the hat.",
    again: "I stopped thinking that pots were art, and now I think so again. I’ve got the hat down.",
  }
  :for_money        => Wording {
    summary: "Pots are a living, no more",
    assumed: "I know that you reckon pots by the grocer’s bill.",
    news: "Pots are a way of paying the grocer. I can’t think why we made such a fuss.",
    still: "A living. Just about.",
    again: "Pots are only a living to me again. For a while I saw it otherwise.",
  }
  :for_protest      => Wording {
    summary: "Pots should protest",
    assumed: "I suppose you’re still firing for the cause.",
    news: "A pot should take sides. Mine all say NO BOMBS underneath.",
    still: "Still at it. I was very nearly arrested.",
    again: "My pots are taking sides again. For some years they didn’t.",
  }
  :for_nothing      => Wording {
    summary: "She can’t see the point",
    assumed: "I know that you sit at the wheel and wonder why.",
    news: "I sit at the wheel and can’t think why the world needs another bowl.",
    still: "The point of it hasn’t come back. I throw them anyway.",
    again: "I’ve lost the point of pots again. I did have hold of it for a while.",
  }
  :for_prayer       => Wording {
    summary: "Throwing is a kind of prayer",
    assumed: "I think of you at the wheel, at your prayers.",
    news: "I couldn’t say this to anyone else, but I think that centring clay is prayer.",
    still: "Yes. I still don’t know who to.",
    again: "Throwing has become a kind of prayer again. For some years it wasn’t.",
  }
  :unforgiven       => Wording {
    summary: "She won’t forgive Father",
    assumed: "I know the barrow rankles, and I shan’t plead for Father.",
    news: "Father left you the pottery and me the barrow, and I shall never forgive him.",
    still: "Good. Don’t.",
    again: "I’m back to not forgiving Father. I felt otherwise for a time, and it didn’t take.",
  }
  :forgotten        => Wording {
    summary: "She never thinks of Father",
    assumed: "I suppose that Father hardly crosses your mind.",
    news: "Do you know, I haven’t thought of Father in a year. I’ve mislaid his picture.",
    still: "Who? There, you see.",
    again: "Father has gone out of my head again. I can’t say that he was out of it all along.",
  }
  :missed           => Wording {
    summary: "She misses Father",
    assumed: "I know how you miss Father.",
    news: "I smelt Father’s tobacco in the street, and followed a stranger for a mile.",
    still: "I do. Isn’t it stupid?",
    again: "I’m missing Father again. It let up for some years, and I thought that was that.",
  }
  :echoed           => Wording {
    summary: "She’s turning into Father",
    assumed: "I expect you still catch Father’s voice in yours.",
    news: "I broke a sound pot for being dull, and heard Father say it. I’m turning into him.",
    still: "Daily. I’ve even got the cough.",
    again: "I’m turning into Father again. It wore off for a while, and now the cough is back.",
  }
  :forgiven         => Wording {
    summary: "She has forgiven Father",
    assumed: "I’m glad you’ve made your peace with Father.",
    news: "I think Father left me nothing so that I’d go. I’ve put flowers by his picture.",
    still: "Yes. It leaves such a lot of room.",
    again: "I’ve forgiven Father again. It came undone for a time, and had to be done over.",
  }
  :back_soon        => Wording {
    summary: "Home in a year or two",
    assumed: "I’m keeping your wheel oiled for you.",
    news: "I’ll be home in a year or two. I haven’t even unpacked the big case.",
    still: "Do. A year or two, at the most.",
  }
  :homesick         => Wording {
    summary: "Sick for home",
    assumed: "I know how you ache for some Devon rain.",
    news: "I’m so homesick that I go down to the wharf to read the names on the ships.",
    still: "I do. Even the mud.",
    again: "I’m homesick again. It left me for some years, and I thought I was cured.",
  }
  :some_day         => Wording {
    summary: "Home some day, perhaps",
    assumed: "I take it that your answer is still some day.",
    news: "I’ll come home some day, I expect. The case is on top of the cupboard.",
    still: "Some day, yes. Not this one.",
    again: "I’m back to saying that I’ll come home some day. That hasn’t always been my answer.",
  }
  :rooted           => Wording {
    summary: "Staying for good, and letters will do",
    assumed: "I know that your mind’s made up, and letters will do.",
    news: "I’m not coming back, and letters will do. I’ve planted geraniums in the big case.",
    still: "It is, and they will. Thank you for saying so.",
    again: "I’ve decided all over again to stay for good, and make do with letters. For a time I felt otherwise.",
  }
  :afraid           => Wording {
    summary: "Afraid to come back",
    assumed: "I know how that unused ticket weighs on you.",
    news: "I bought a ticket home and didn’t use it. What if we had nothing to say?",
    still: "It does. I’ve roped the case shut.",
    again: "Once again I’m afraid to come home. There were years when I wasn’t.",
  }
  :come_here        => Wording {
    summary: "She wants you to come to her",
    assumed: "I’m putting by for the fare, as you asked.",
    news: "I shan’t cross the world again, so you must. I’ve bought a spare pillow.",
    still: "Put by faster. The pillow’s waiting.",
    again: "I’ve come back to wanting you to make the journey. For a while I felt otherwise.",
  }
}
