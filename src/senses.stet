// What a word can be in a sentence, and what it's about.

pub type Class =
  | name
  | singular  // A noun that needs a word such as "a" before it.
  | mass
  | plural
  | adjective
  | article     // Only before a singular noun.
  | numeral     // Only before a plural.
  | determiner  // Before any noun.
  | i
  | we
  | he
  | me
  | plain_transitive
  | plain_intransitive
  | present_transitive
  | present_intransitive
  | past_transitive
  | past_intransitive
  | am
  | copula  // "Is" and "was".
  | are
  | subject_is  // Such as "I'm".
  | modal
  | subject_modal  // Such as "I'll".
  | negation
  | conjunction
  | preposition
  | adverb
  | cry

pub type Theme =
  | person
  | beast
  | food
  | plant
  | sky
  | place
  | tool
  | treasure
  | body
  | word
  | notion
  | harm
  | motion
  | sense
  | speech
  | craft
  | gift
  | love
  | rest

pub data Sense { class: Class, theme: Theme? = none }
