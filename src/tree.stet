// A fault tree as its author writes it. Its parts refer to each other by name, in any order.

// `top` names the gate or event whose causes are wanted.
pub data Tree { top: Text, gates: List<Gate>, events: List<Event>, groups: List<Group> = [] }

// A basic failure, which is independent of all the others unless it's in a group.
pub data Event { name: Text, probability: F64 }

// Each input names an event or another gate. A name means the same thing wherever it appears.
pub data Gate { name: Text, kind: GateKind, inputs: List<Text> }

// How many of a gate's inputs have to fail for the gate to fail.
pub type GateKind = all_of | any_of | at_least(Int)

// Like events that can fail together. The members name two or more basic events with the same
// probability, which is divided among each one's lone failure and the joint failures that include
// it. One factor is the beta-factor model. Otherwise there's one fewer than there are members, for
// the multiple Greek letter model.
pub data Group { name: Text, members: List<Text>, factors: List<F64> }

pub fn Event.new(name: Str, probability: F64) -> Event { Event { name, probability } }

pub fn Group.new(name: Str, take members: List<Text>, take factors: List<F64>) -> Group {
  Group { name, members, factors }
}

// An and gate, which fails when all of its inputs do.
pub fn Gate.all_of(name: Str, take inputs: List<Text>) -> Gate {
  Gate { name, kind: :all_of, inputs }
}

// An or gate, which fails when any of its inputs does.
pub fn Gate.any_of(name: Str, take inputs: List<Text>) -> Gate {
  Gate { name, kind: :any_of, inputs }
}

// A voting gate, which fails when `votes` or more of its inputs do.
pub fn Gate.at_least(name: Str, votes: Int, take inputs: List<Text>) -> Gate {
  Gate { name, kind: :at_least(votes), inputs }
}

// Why a tree was refused. `name` is the event, gate, group or joint failure that's at fault.
pub data InvalidTree { name: Text, reason: Reason }

pub type Reason =
  | defined_twice
  | undefined
  | bad_probability
  | no_inputs
  | bad_vote_count
  | repeated_voter(Text)
  | cycle
  | too_few_members
  | repeated_member(Text)
  | member_is_gate(Text)
  | unequal_probabilities
  | bad_factor
  | bad_factor_count
  | too_many_members
  | in_two_groups
  | gate_out_of_service

// The most members of a group with several factors, which has a joint failure for every two or
// more.
pub const max_members = 8

pub InvalidTree is Shown {
  fn text(self) -> Text {
    problem = match @reason {
      :defined_twice => "is defined twice"
      :undefined => "is used, but isn't an event or a gate"
      :bad_probability => "needs a probability from 0 to 1"
      :no_inputs => "has no inputs"
      :bad_vote_count => "needs a number of votes from 1 to its number of inputs"
      :repeated_voter(input) => "is a voting gate that lists \"{input}\" twice"
      :cycle => "is among its own causes"
      :too_few_members => "is a group that needs two or more members"
      :repeated_member(member) => "is a group that lists \"{member}\" twice"
      :member_is_gate(member) => "is a group whose member \"{member}\" is a gate"
      :unequal_probabilities => "is a group whose members need the same probability"
      :bad_factor => "is a group that needs each factor to be from 0 to 1"
      :bad_factor_count => "is a group that needs one factor, or one fewer than it has members"
      :too_many_members =>
        "is a group of over {max_members} members, so it may only have one factor"
      :in_two_groups => "is in two groups"
      :gate_out_of_service => "is a gate, and only a basic event can be out of service"
    }

    "\"{@name}\" {problem}"
  }
}
