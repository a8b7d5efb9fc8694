// Random sessions, in which requests, answers, choices, changes and delays interleave.
import closing { Answer, Kind, Limits, Participant, Poll, Question }
import random
import ./referee { Referee }

// `foreign_polls` are another coordinator's. Each is slipped in once this one has sent as many.
fn play(seed: u32, foreign_polls: [Poll] = [], insists: Bool = false) -> Referee {
  var rng = random.new(seed), intruder_rng = random.new(seed)
  var referee = Referee(Limits {
    reply_time: 1s + rng.below(9) * 1s,
    allowance: rng.below(25) * 1s,
    reconsults: if rng.below(4) == 0 { rng.below(3) } else { 100 },
    min_reconsult_time: rng.below(20) * 500ms,
  })

  for _ in 0..400 {
    if insists and rng.below(12) == 0 {
      act_insistently(edit referee, edit rng)
    } else {
      act(edit referee, edit rng)
    }

    for poll in foreign_polls.first_items(referee.polls.size).last_items(2) {
      referee.intrude(poll, any_answer(edit intruder_rng))
    }

    // A caller needn't take all of its notices before it reports something else.
    if rng.below(3) == 0 {
      while referee.next() {}
    } else if rng.below(2) == 0 {
      referee.next()
    }
  }

  referee.finish()
  referee
}

fn act(edit referee: Referee, edit rng: random.Rng) {
  participants = referee.participants()
  participant: Participant = rng.choice(participants) else return referee.register(none)
  kind = any_kind(edit rng)

  // Some of these polls are still open, and some aren't.
  poll: Poll? = rng.choice(referee.polls.last_items(8))
  match rng.below(100) {
    0..=1 => if participants.size < 10 { referee.register(none) }
    2..=13 => if participants.size < 10 { referee.register(participant) }
    14..=23 => referee.request(participant, kind)
    24..=25 => referee.force(participant, kind)
    26..=33 => referee.change(participant)
    34..=39 => referee.move_clock(rng.below(4) * 1s)
    40..=41 => referee.move_clock(rng.below(4) * -1s)
    42..=49 => if poll is some(chosen) { referee.extend(chosen, rng.below(9) * 1s) }
    50..=52 => if poll is some(chosen) { referee.choose(chosen) }
    53..=56 => if referee.shown is some(shown) { referee.choose(shown) }
    else => if poll is some(chosen) { referee.answer(chosen, any_answer(edit rng)) }
  }
}

// Objections are rare otherwise, since they end a close that isn't insisted on.
fn act_insistently(edit referee: Referee, edit rng: random.Rng) {
  participant: Participant = rng.choice(referee.participants()) else return
  if rng.below(3) > 0 {
    referee.insist(participant, any_kind(edit rng), (rng.below(12) - 1) * 1s)
  } else if rng.choice(referee.polls.last_items(8)) is some(poll) {
    referee.answer(poll, :object("busy"))
  }
}

// Registers a tree of up to `max_size` participants, each inside a random one of those before it.
fn register_at_random(edit referee: Referee, edit rng: random.Rng, max_size: Int) {
  for _ in 0..=rng.below(max_size) { referee.register(rng.choice(referee.participants())) }
}

fn any_kind(edit rng: random.Rng) -> Kind {
  if rng.below(2) == 0 { :quit } else { :suspend }
}

fn any_answer(edit rng: random.Rng) -> Answer {
  match rng.below(30) {
    0 => :object("reason {rng.below(100)}")
    1..=3 => :saving
    4..=9 => :ask(Question { text: "question {rng.below(100)}" })
    else => :agree
  }
}

test "the rules hold in a random session" (seed: u32) { _ = play(seed) }

test "the rules hold in a random session with insisted requests" (seed: u32) {
  _ = play(seed, insists: true)
}

test "nothing from another coordinator has any effect, even if it had the same session" (
  seed: u32,
) {
  insists = each(false, true)
  twin = play(seed, insists: insists)
  expect play(seed, twin.polls, insists).polls.size == twin.polls.size
}

test "random sessions reach each kind of notice and ending" {
  var seen = Set<Text>()
  for seed in 0..200 { seen.add_all(play(u32(seed)).seen) }
  expect seen == Set.of([
    "prepare", "reconsult", "show", "dismiss", "agreed", "forced", "objected", "timed out",
    "save timed out", "kept changing", "chosen", "left out", "excused", "saving holdout",
    "asking holdout", "outdated holdout", "silent holdout", "topped up", "top-up cut down",
  ])
}

test "random sessions reach each way for an insisted request to go" {
  var seen = Set<Text>()
  for seed in 0..200 { seen.add_all(play(u32(seed), insists: true).seen) }
  expect seen.has_all(Set.of([
    "cut off",
    "settled",
    "spared",
    "started over",
    "left out by insisting",
    "objecting holdout",
    "kept changing",
    "bound, so no top-up",
    "last reconsultation waits",
    "reconsulted after objecting",
  ]))
}

// Each participant answers at once, after a save that changes the same few participants every time.
test "every close ends, whatever its polls set off and however little time passes" (seed: u32) {
  var rng = random.new(seed)
  var referee = Referee(Limits {})
  insists = each(false, true)
  register_at_random(edit referee, edit rng, 5)
  participants = referee.participants()
  var changed_by = Map<Participant, List<Participant>>()
  for each in participants {
    changed_by[each] = participants.filter(_ => rng.below(3) == 0)
    if rng.below(2) == 0 { referee.request(each, any_kind(edit rng)) }
    if insists and rng.below(3) == 0 { referee.insist(each, any_kind(edit rng), 20s) }
  }

  // One that's forced to suspend, or no longer has to quit, starts over with all its reconsults.
  max_polls = 200 * participants.size * if insists { participants.size + 1 } else { 1 }
  tick = rng.below(3) * 1us
  var answered = 0
  while referee.next() {
    poll = referee.polls.get(answered) else continue
    answered += 1
    expect answered <= max_polls
    for each in changed_by[poll.participant] {
      if referee.participants().has(each) { referee.change(each) }
    }

    referee.move_clock(tick)
    referee.answer(poll, :agree)
  }

  referee.expect_all_ended()
}

test "those who are being forced never cancel a close by running out of time" (seed: u32) {
  var rng = random.new(seed)
  var referee = Referee(Limits {})
  register_at_random(edit referee, edit rng, 8)
  for each in referee.participants() {
    if rng.below(2) == 0 { referee.request(each, any_kind(edit rng)) }
  }

  while referee.next() {}
  for poll in copy referee.polls {
    if rng.below(3) > 0 { referee.answer(poll, any_answer(edit rng)) }
  }

  // The deadlines pass before, between or after the forced requests.
  for each in referee.participants() {
    if rng.below(3) == 0 { referee.force(each, any_kind(edit rng)) }
    referee.move_clock(rng.below(4) * 1s)
  }

  referee.finish()
}

test "whatever its participants do, an insisted request ends by its cutoff" (seed: u32) {
  var rng = random.new(seed)
  var referee = Referee(Limits { reconsults: rng.below(2) })
  register_at_random(edit referee, edit rng, 8)
  for each in referee.participants() {
    if rng.below(3) == 0 { referee.request(each, any_kind(edit rng)) }
    if rng.below(2) == 0 { referee.insist(each, any_kind(edit rng), rng.below(20) * 1s) }
  }

  // Each second, the referee checks that no cutoff that has come is still pending.
  for _ in 0..20 {
    while referee.next() {}
    for poll in copy referee.polls.last_items(8) {
      if rng.below(3) == 0 { referee.answer(poll, any_answer(edit rng)) }
    }

    if rng.choice(referee.participants()) is some(participant) { referee.change(participant) }
    referee.move_clock(1s)
  }

  referee.finish()
}

test "a session may take any number of rounds to finish" { _ = play(3225809764, insists: true) }

test "the referee lets a cutoff go ahead of one that kept changing, in the middle of a round" {
  var referee = Referee(Limits { reconsults: 1 })
  referee.register(none)
  window = referee.participants()[0]
  referee.register(window)
  referee.register(window)
  referee.register(none)
  [_, notes, draft, terminal] = referee.participants() else panic("four were registered")
  referee.request(window, :quit)
  while referee.next() {}
  for poll in copy referee.polls { referee.answer(poll, :agree) }
  referee.change(window)
  while referee.next() {}
  referee.change(notes)
  referee.change(draft)
  referee.answer(referee.polls[3], :agree)
  referee.next()
  referee.answer(referee.polls[4], :agree)
  referee.change(window)
  referee.insist(terminal, :quit, 0s)
  referee.finish()
  expect referee.polls[3..].map(poll => poll.participant) == [window, draft, notes]
  expect referee.seen.has("cut off") and referee.seen.has("kept changing")
}
