// What each of you says about a part of her life, whatever is true of it.
import ../rules/facts { Topic }

// You write `question`. She writes `unchanged` if there's nothing new, `denial` if you have it
// wrong and she won't say how, and `evasion` if she won't answer. A denial has to suit whatever has
// come since, good or bad, so it says that your line is out of date and no more.
pub data Phrases { label: Str, question: Str, unchanged: Str, denial: Str, evasion: Str }

pub table phrases(topic: Topic) -> Phrases {
  :bowls      => Phrases {
    label: "Bowls",
    question: "What bowls are you making, and how wide?",
    unchanged: "The same bowls as before.",
    denial: "I’ve left off making those.",
    evasion: "Bowls are bowls.",
  }
  :clay       => Phrases {
    label: "Clay",
    question: "What clay have you got under your nails?",
    unchanged: "The clay is just as I told you.",
    denial: "I don’t use that clay now.",
    evasion: "As to clay, I manage.",
  }
  :glaze      => Phrases {
    label: "Glaze",
    question: "What’s in your glaze bucket these days?",
    unchanged: "It’s the same bucket, topped up.",
    denial: "That was an earlier glaze.",
    evasion: "You wouldn’t know the glaze.",
  }
  :house      => Phrases {
    label: "Home",
    question: "Tell me where you’re living. I want to picture it.",
    unchanged: "I haven’t moved, and nor has the furniture.",
    denial: "I don’t live there. Your parcel was sent on.",
    evasion: "The post office will always find me.",
  }
  :heart      => Phrases {
    label: "Heart",
    question: "And your heart, Hess? Who has it?",
    unchanged: "My heart is just where you last saw it.",
    denial: "You are going by an earlier letter. It is out of date.",
    evasion: "I don’t think that’s a thing for a letter.",
  }
  :young      => Phrases {
    label: "Children",
    question: "Are there young ones about the place?",
    unchanged: "On the subject of the young, nothing is new.",
    denial: "That is out of date. You might look at the postmark.",
    evasion: "You ask about children. How is your own weather?",
  }
  :looks      => Phrases {
    label: "Looks",
    question: "Send a photograph. How do you look now?",
    unchanged: "No snap. I look just as I did.",
    denial: "That picture of me is out of date.",
    evasion: "I have no photograph that I’d care to send.",
  }
  :pots       => Phrases {
    label: "On pots",
    question: "What do you think pots are for, these days?",
    unchanged: "On pots, I haven’t changed my mind.",
    denial: "Did I say that about pots? I don’t think it now.",
    evasion: "I haven’t time for theories.",
  }
  :father     => Phrases {
    label: "On Father",
    question: "Do you ever think about Father?",
    unchanged: "About Father, I feel as I did.",
    denial: "What I told you about Father is out of date.",
    evasion: "Let’s leave Father where he is.",
  }
  :homecoming => Phrases {
    label: "On coming home",
    question: "Will you ever come home?",
    unchanged: "As to coming home, my answer’s the same.",
    denial: "As to coming home, that was an earlier answer.",
    evasion: "You ask about coming home. The fares are shocking.",
  }
}

// How she asks about that part of your life. Each has to suit whatever is true of her, and whatever
// you have or haven't told her.
pub table postscript_wordings(topic: Topic) -> List<Text> {
  :bowls      => [
    "Never mind my bowls. How goes your half of the bargain?",
    "What is it like, making lids for bowls that you never see?",
    "Tell me something from your end of the bowls-and-lids business.",
  ]
  :clay       => [
    "How is the clay treating you?",
    "What news of your clay? Nobody else will ask.",
    "Tell me about your clay, and don’t spare me the lumps.",
  ]
  :glaze      => [
    "Have your glazes been behaving?",
    "Tell me a glaze story. Triumph or disaster will do.",
    "What have your glazes been up to, behind the kiln door?",
  ]
  :house      => [
    "How is the old house? Take me round it.",
    "What goes on under your roof? I mean the house, and not the kiln.",
    "Tell me something about the house, if it’s only which door sticks.",
  ]
  :heart      => [
    "How is your heart? I don’t mean what the doctor says.",
    "Tell me something from the heart. It needn’t be tidy.",
    "What has your heart had to say for itself?",
  ]
  :young      => [
    "Tell me something on the subject of children, if you care to.",
    "What have you to say about children? I’ll take the rough or the smooth.",
    "Do children come into your thoughts much?",
  ]
  :looks      => [
    "What does the looking-glass tell you?",
    "How do you look? Be as rude as you like.",
    "Tell me about your looks. I can’t go by the handwriting.",
  ]
  :pots       => [
    "Is it worth it, do you find, making pots?",
    "What does the world make of your pots, and what do you?",
    "How do you and pots get on, when nobody’s listening?",
  ]
  :father     => [
    "Does Father cross your mind?",
    "Do you come across Father much, about the place?",
    "How do things stand between you and Father?",
  ]
  :homecoming => [
    "How does home get along without me?",
    "Did I leave much of a gap at home?",
    "Does it seem a long way, from home to here?",
  ]
}
