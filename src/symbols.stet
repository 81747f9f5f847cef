// What the engraver takes words to mean. A word always means the same to him, in any inscription.
import ./reading { Part }
import ./senses { Theme }

// One of the choices, which are set apart by bars.
pub fn pick(choices: Str, letters: [u8]) -> Text {
  options = choices.split('|').list()
  options[pick_position(options.size, letters)]
}

// A position among `count` choices. The same letters always pick the same one.
pub fn pick_position(count: Size, letters: [u8]) -> Size {
  var hash: u32 = 0
  for letter in letters { hash = (hash +% u32(letter)) *% 2654435761 }
  Int(hash >> 16) % count
}

// The thing that a noun or a pronoun stands for, as a singular noun phrase.
pub fn meaning(part: Part) -> Text {
  choices = match part.step.sense.class {
    :i => "the conscience"
    :we => "all mankind"
    :he | :me => "the one who must not be named"
    else => things(part.step.sense.theme)
  }

  pick(choices, part.word.letters)
}

table things(theme: Theme?) -> Str {
  some(:person)   => "the pilgrim soul|ambition|lost youth|the law|innocence|old age|posterity|folly"
  some(:beast)    => "appetite|untamed grief|humble labor|cunning|blind loyalty|the fear of winter"
  some(:food)     => "earthly comfort|temptation|the wage of toil|hospitality|brief pleasure"
  some(:plant)    => "patience|the returning spring|quiet endurance|fading beauty"
  some(:sky)      => "eternity|fate|the passing hour|distant hope|the will of heaven"
  some(:place)    => "exile|the lost homeland|the last resting place|the long way home"
  some(:tool)     => "duty|human ingenuity|the daily round|the burden of ownership|habit"
  some(:treasure) => "vanity|worldly fortune|the unpaid debt|false promise"
  some(:body)     => "mortality|the frail flesh|desire|the memory of pain"
  some(:word)     => "memory|the broken promise|rumor|the unspoken truth"
  some(:notion)   => "the restless mind|the human lot|the divided heart|necessity|second thought"
  else            => "a mystery of the guild|the unknown|a thing too old to translate"
}

// What a verb stands for, as a phrase whose first word takes an s in the third person.
pub fn deed(verb: Part, has_object: Bool) -> Text {
  theme = verb.step.sense.theme
  pick(if has_object { deeds_to(theme) } else { deeds_alone(theme) }, verb.word.letters)
}

table deeds_to(theme: Theme?) -> Str {
  some(:harm)   => "make war on|rise up against|settle accounts with"
  some(:motion) => "hasten toward|outrun|wander in search of"
  some(:sense)  => "look squarely upon|see through|come to know"
  some(:speech) => "bear witness to|call out to|plead with"
  some(:craft)  => "give shape to|put a patient hand to|make something of"
  some(:gift)   => "strike a bargain with|lay claim to|pay the price of"
  some(:love)   => "make peace with|keep faith with|open the door to"
  some(:rest)   => "dwell with|outlast|take shelter in"
  else          => "contend with|stand in awe of"
}

table deeds_alone(theme: Theme?) -> Str {
  some(:harm)   => "come to ruin|rage in vain"
  some(:motion) => "travel in a circle|depart before dawn"
  some(:sense)  => "keep watch|wake too late"
  some(:speech) => "speak into the dark|refuse to be silent"
  some(:craft)  => "begin again|labor without thanks"
  some(:gift)   => "settle every debt|take what is given"
  some(:love)   => "forgive everything|love in vain"
  some(:rest)   => "endure|wait for better days"
  else          => "move in secret|work unseen"
}

// What sort of object an inscription on this theme was made for.
pub table monument(theme: Theme?) -> Str {
  some(:person)   => "an epitaph|the record of a family quarrel|a letter that was never sent"
  some(:beast)    => "a herdsman's charm|a warning from a menagerie gate"
  some(:food)     => "a grace before meals|the rule of a fasting order"
  some(:plant)    => "a gardener's last testament|a blessing for an orchard"
  some(:sky)      => "the motto of a sundial|an astronomer's prophecy"
  some(:place)    => "the text of a boundary stone|a pilgrim's itinerary"
  some(:tool)     => "the oath of a guild|an inventory for the afterlife"
  some(:treasure) => "the legend of a lost coinage|a miser's confession"
  some(:body)     => "a physician's confession|a charm against fever"
  else            => "an oracle|a fragment of a lost philosophy"
}
