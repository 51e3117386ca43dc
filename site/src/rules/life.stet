import ./facts { Fact, Topic, first_fact }

pub const narrowest = 60
pub const widest = 320

// The distance across a bowl's rim or a lid, in millimetres.
pub type Width = Int where narrowest <= it <= widest

pub const first_rim = 150

// Hester as she really is in one year.
pub type Life { facts: List<Fact>, pub rim: Width }
  claim @facts.size == Topic.all.size
  claim every topic: Topic { @facts[Int(topic)].topic == topic }

pub fn Life.at_parting() -> Life {
  claim every topic: Topic { result.about(topic) == first_fact(topic) }
  claim result.rim == first_rim

  Life { facts: Topic.all.map(first_fact), rim: first_rim }
}

pub fn Life.about(self, topic: Topic) -> Fact {
  claim result.topic == topic

  @facts[Int(topic)]
}

pub fn Life.has(self, fact: Fact) -> Bool {
  claim result == @facts.has(fact)

  @about(fact.topic) == fact
}

pub fn Life.become(edit self, fact: Fact) { @facts[Int(fact.topic)] = fact }
