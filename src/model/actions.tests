// What members do in a run against the model, and how a long run is drawn.
import random
import ./world { Kind, ModelForm }

pub type Small = Int where 0 <= it <= 5

// A part to post. `length` is one of `lengths_ms`.
pub data Plan { kind: Kind, length: Small, is_essential: Bool }
pub type Plans = List<Plan> where it.size <= 3

// Picks one of the parts that there are.
pub data Spot { post: Small, part: Small }

// Each is one of `cue_spans`.
pub type Cues = List<Small> where it.size <= 3

pub type Wording = new | same | mark

// The first Small is who acts, where that isn't the post's author.
pub type Action =
  | start(Small, Plans)
  | reply(Small, Small, Plans, Bool)  // to which post, and whether it stands alone
  | help(Small, Spot, ModelForm, Small)  // over which of `spans`
  | help_late(Small, Spot, ModelForm)  // on the part as it is on their screen
  | withdraw(Small?, Spot, Small)  // which alternative, current or stale. None is the admin.
  | correct(Small?, Spot, Small, Wording)  // which alternative. None is its own helper.
  | send_file(Small, Spot, ModelForm, Cues, Bool)  // and whether it's called complete
  | withdraw_file(Small?, Spot, Small)  // the file of which alternative
  | replace(Spot, Plan)
  | set_essential(Spot, Bool)
  | try_replacing(Small, Spot, Plan)
  | look(Small)           // A reader fetches every thread, and keeps them on their screen.
  | mark(Small, Small)    // They mark one of the posts on their screen.
  | accept(Small, Small)  // They change to one of `profiles`.
  | crash

pub type Actions = List<Action> where it.size <= 20

pub const lengths_ms = [1, 2, 3, 3, 3, 4]
pub const spans: List<(Int, Int)?> = [none, none, (0, 1), (0, 2), (1, 3), (2, 3)]
pub const cue_spans: List<(Int, Int)> = [(0, 1), (1, 2), (1, 2), (2, 3), (1, 3), (2, 9)]

pub const profiles: List<List<Text>> = [
  ["audio", "description", "transcript"],
  ["image", "video", "caption"],
  ["description", "transcript"],
  ["image", "video", "audio"],
  ["image", "audio", "description", "caption"],
  [],
]

// ## Drawing

fn draw_plan(edit rng: random.Rng) -> Plan {
  Plan {
    kind: Kind.all[rng.below(Kind.all.size)],
    length: rng.below(6),
    is_essential: rng.chance(0.75),
  }
}

fn draw_plans(edit rng: random.Rng) -> Plans {
  List.filled_by(1 + rng.below(3), _ => draw_plan(edit rng))
}

pub fn draw(edit rng: random.Rng) -> Action {
  (who, pick, form) = (rng.below(6), rng.below(6), ModelForm.all[rng.below(ModelForm.all.size)])
  spot = Spot { post: rng.below(6), part: rng.below(6) }
  match rng.below(68) {
    0 => :start(who, draw_plans(edit rng))
    1..=3 => :reply(who, pick, draw_plans(edit rng), rng.chance(0.2))
    4..=18 => :help(who, spot, form, pick)
    19..=21 => :help_late(who, spot, form)
    22..=25 => :withdraw(who, spot, pick)
    26 => :withdraw(none, spot, pick)
    27..=29 => :replace(spot, draw_plan(edit rng))
    30..=31 => :set_essential(spot, rng.chance(0.5))
    32 => :try_replacing(who, spot, draw_plan(edit rng))
    33..=35 => :look(who)
    36..=45 => :mark(who, pick)
    46..=48 => :accept(who, pick)
    49..=55 => :send_file(
      who,
      spot,
      form,
      List.filled_by(1 + rng.below(3), _ => rng.below(6)),
      rng.chance(0.6),
    )
    56..=57 => :withdraw_file(who, spot, pick)
    58 => :withdraw_file(none, spot, pick)
    59..=64 => :correct(none, spot, pick, :new)
    65..=66 => :correct(who, spot, pick, Wording.all[rng.below(Wording.all.size)])
    else => :crash
  }
}

// For a post whose alternatives overlap and are often corrected.
pub fn draw_for_busy_post(edit rng: random.Rng) -> Action {
  (who, pick, form) = (rng.below(6), rng.below(6), ModelForm.all[rng.below(ModelForm.all.size)])
  spot = Spot { post: 0, part: 0 }
  match rng.below(20) {
    0..=3 => :help(who, spot, form, pick)
    4..=7 => :correct(none, spot, pick, :new)
    8..=10 => :look(who)
    11..=15 => :mark(who, 0)
    16 => :withdraw(none, spot, pick)
    17..=18 => :accept(who, pick)
    else => draw(edit rng)
  }
}
