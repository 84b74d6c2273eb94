// What's said of a twist, on the page and in the notes alike. Like the other prompts, these use no
// pronouns for one person.
import ./naming { Names }
import ./reading { Turn }
import ./story { Story }
import ./twists { Twist }
import ./web { Id, Web }
import ./wording { listed }

// This many twists are offered without being asked for.
pub const twists_at_first = 3

pub const no_twist = "No twist: no single change to a tie would raise this chapter’s tension."

// `people` is everyone whom it names, and `takes` has several prompts to choose among.
pub data Pitch { change: Text, effect: Text, people: List<Id>, takes: List<Text> }

// `web` is that of chapter `at`.
pub fn pitch(story: Story, at: Size, web: Web, twist: Twist) -> Pitch {
  (names, pair, caught) = (story.names, twist.pair, twist.caught(web))
  torn = match caught {
    [] => "Nobody is"
    [only] => "{names[only]} is"
    else => "{listed(names, caught)} are"
  }

  reach = if story.next_tie_note(at, pair) is some(next) {
    "until the note in chapter {next + 1}"
  } else {
    "to the end"
  }

  // A triangle with someone caught in it makes the better scene.
  third =
    twist.thirds.first_where(id => twist.caught_with(web, id) is not none) else twist.thirds[0]
  Pitch {
    change: wording.turn(names, web, Turn { pair, before: twist.was, after: twist.bond }),
    effect: "Tension {twist.before} to {twist.after}. {torn} caught between. It would hold {reach}.",
    people: Set.of([pair.low, pair.high, third] + caught).keys(),
    takes: takes(names, web, twist, third),
  }
}

// A twist starts at a take that depends on its chapter and its rank, so neighbors don't match.
pub fn Pitch.prompt(self, at: Size, rank: Size, times_passed: Size) -> Text {
  @takes[(at + rank + times_passed) % @takes.size]
}

fn takes(names: Names, web: Web, twist: Twist, third_id: Id) -> List<Text> {
  (low, high, third) = (names[twist.pair.low], names[twist.pair.high], names[third_id])
  caught = twist.caught_with(web, third_id)
  is_new = twist.was is none
  if twist.bond == :allies {
    (torn, rival) = if caught == twist.pair.low { (low, high) } else { (high, low) }
    if is_new { new_alliance(torn, rival, third) } else { peace(torn, rival, third) }
  } else if caught is none {
    if is_new { new_feud_beside_foe(low, high, third) } else { rift_beside_foe(low, high, third) }
  } else {
    if is_new {
      new_feud_beside_friend(low, high, third)
    } else {
      rift_beside_friend(low, high, third)
    }
  }
}

// In these two, `friend` is the ally of `torn` and the enemy of `rival`.
fn new_alliance(torn: Str, rival: Str, friend: Str) -> List<Text> {
  [
    "{torn} and {rival} are stranded together, and get home only by trusting each other. Write the moment when they shake on it, knowing what {friend} will say.",
    "{rival} takes a risk for {torn} that {friend} refused to take. Write the thanks that turn into a pact.",
    "{torn} goes to {rival} to plead for {friend}, and comes away with a new ally instead. Begin at the door.",
    "{rival} has what {torn} needs, and asks only for loyalty. {torn} agrees, on one condition: {friend} must never know.",
  ]
}

fn peace(torn: Str, rival: Str, friend: Str) -> List<Text> {
  [
    "{torn} and {rival} find that their quarrel began with a mistake. Write the apology, which {torn} once promised {friend} never to accept.",
    "{rival} has {torn} cornered at last, and shows mercy. They leave as allies, and {friend} sees them go.",
    "{torn} and {rival} mourn the same loss, and are too tired to go on hating. {friend} is waiting up for news of the fight.",
    "{rival} offers {torn} peace, on terms that leave out {friend}. Write the minute before {torn} says yes.",
  ]
}

// In these two, `friend` is the ally of both.
fn new_feud_beside_friend(one: Str, other: Str, friend: Str) -> List<Text> {
  [
    "{friend} brings {one} and {other} together, sure that they’ll get on. Write the remark that makes them enemies.",
    "{one} and {other} find that {friend} has promised them the same thing. Each blames the other, and a feud begins.",
    "{one} warns {friend} not to trust {other}, who is just outside the door. Write what happens when it opens.",
    "{other} does {friend} a favor that ruins {one}. {one} had no quarrel with {other} until tonight.",
  ]
}

fn rift_beside_friend(one: Str, other: Str, friend: Str) -> List<Text> {
  [
    "{friend} lets slip what {one} did years ago, thinking that {other} knew. Write the end of the friendship.",
    "{one} can save only one ally, and chooses {friend}. {other} lives, and comes to say what can’t be unsaid.",
    "{one} and {other} turn on each other at {friend}’s table, over something very small. Let the real grievance come out last.",
    "{other} breaks a promise to {one}, for {friend}’s sake. {one} hears the reason, and won’t forgive it.",
  ]
}

// In these two, `foe` is the enemy of both.
fn new_feud_beside_foe(one: Str, other: Str, foe: Str) -> List<Text> {
  [
    "{one} and {other} set traps for {foe} on the same night, and each springs the other’s. Write the start of their feud.",
    "{one} comes to {other} to propose a pact against {foe}, and leaves with a second enemy. What was the price?",
    "{one} wants {foe} ruined, and {other} wants {foe} to beg. Write the moment when each sees that the other is in the way.",
    "{foe} leaves a forged letter where {one} will find it, signed by {other}. {one} doesn’t stop to ask.",
  ]
}

fn rift_beside_foe(one: Str, other: Str, foe: Str) -> List<Text> {
  [
    "Their plan against {foe} has failed, and only {one} and {other} knew of it. Write the accusation that ends their alliance.",
    "{one} goes further against {foe} than {other} can stomach. Write the moment when {other} stands in the way.",
    "{one} and {other} have beaten {foe} for a day, and turn on each other over the spoils.",
    "{other} learns that {one} used their friendship as bait for {foe}. It nearly worked, which makes it worse.",
  ]
}
