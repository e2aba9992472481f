// Generated stories, in which the server has to agree with model.tests. After the first, each kind
// makes likely what a free choice of steps would seldom reach.
import server/scenarios
import ./combination { Combination }
import ./farm
import ./model { Level, Model, Target }
import ./samples { Third }
import ./stories {
  Batch, Choice, Declaration, Pick, Step, combinations, declare, driver_names, expect_agreement,
  play, scene_names, send_batch, take_step, with_replacements,
}
import ./studio { Team }

type Story = List<Step> where 25 <= it.size <= 50

test "the server agrees with a calendar that's marked by hand" (story: Story) with scenarios {
  set_time_limit(5m)
  play(story)
}

// One step in four follows a declaration.
data Turn { declares: Pick, declaration: Declaration, step: Step }
type Turns = List<Turn> where 15 <= it.size <= 30

test "the server agrees as drivers and scenes are replaced" (
  ahead: [Declaration; 3],
  waived: Choice,
  turns: Turns,
) with scenarios {
  set_time_limit(5m)
  with_replacements(waived, ahead, (team, plain) => {
    for turn in turns {
      if turn.declares == 0 {
        declare(team, edit plain, turn.declaration)
        expect_agreement(team, plain)
      }

      take_step(edit team, edit plain, turn.step)
      expect_agreement(team, plain)
    }
  })
}

// Some targets are retired and a driver is forgotten, and then they're all reported again.
data Return {
  chosen: Choice,
  driver: Third,
  meanwhile: [Step; 2],
  declaration: Declaration?,
  level: Level,
}

test "the server agrees as forgotten combinations come back" (
  ahead: [Declaration; 3],
  returns: [Return; 5],
) with scenarios {
  set_time_limit(5m)
  with_replacements(:all, ahead, (team, plain) => {
    for round in returns {
      steps: List<Step> = [:retire(round.chosen), :forget(round.driver)]
      for step in steps + round.meanwhile[..] {
        take_step(edit team, edit plain, step)
        expect_agreement(team, plain)
      }

      if round.declaration is some(declaration) { declare(team, edit plain, declaration) }
      take_step(edit team, edit plain, :report_alike(round.chosen, round.level))
      expect_agreement(team, plain)
    }
  })
}

// A batch for one of the last few builds, which may be all that the build has sent so far.
type Straggler = again | mixed(Batch) | alike(Choice, Level)

fn Straggler.sent(self, plain: Model, build: Int) -> List<(Target, Level)> {
  match self {
    :again => plain.results.filter(result => result.build == build).map(result => {
      level = Level.all.first_where(it => it.score == result.score) else panic("it was sent so")
      (result.target, level)
    })
    :mixed(batch) => batch.sent(plain)
    :alike(choice, level) => choice.targets(plain).map(target => (target, level))
  }
}

// A build reports, some targets are retired, a driver is forgotten, and then old batches arrive.
data Lag {
  fresh: Batch,
  retired: Choice,
  driver: Third,
  meanwhile: Step,
  stragglers: [(Straggler, Pick); 2],
}

test "the server agrees as late and repeated batches name what's retired or forgotten" (
  ahead: [Declaration; 3],
  lags: [Lag; 5],
) with scenarios {
  set_time_limit(5m)
  with_replacements(:all, ahead, (team, plain) => {
    for lag in lags {
      steps: List<Step> = [
        :report(lag.fresh),
        :retire(lag.retired),
        :forget(lag.driver),
        lag.meanwhile,
      ]
      for step in steps { take_step(edit team, edit plain, step) }
      for (straggler, back) in lag.stragglers {
        build = max(plain.build - back, 1)
        send_batch(team, edit plain, build, straggler.sent(plain, build))
        plain.drop_ended_waivers()
        plain.mark_today()
        expect_agreement(team, plain)
      }
    }
  })
}

// One of the nine targets on one card is reported, perhaps after a declaration. With so few, the
// ways back often cross.
data Hop { declaration: Declaration?, scene: Third, driver: Third, sequel: Sequel }
type Sequel = stays | is_waived | recovers | is_abandoned

fn take_hop(edit team: Team, edit plain: Model, hop: Hop) {
  wanted = (scene_names[hop.scene], "rtx", driver_names[hop.driver], "high")
  target = Target.all.first_where(it => (it.scene, it.gpu, it.driver, it.quality) == wanted)
    else panic("all nine are targets")

  if hop.declaration is some(declaration) { declare(team, edit plain, declaration) }
  only = Choice.only(target)
  take_step(edit team, edit plain, :report_alike(only, :slight))
  steps: List<Step> = match hop.sequel {
    :stays => []
    :is_waived => [:waive(only, true, 6), :wait(0)]
    :recovers => [:report_alike(only, :clean), :report_alike(only, :clean)]
    :is_abandoned => [:retire(only), :forget(hop.driver)]
  }

  for step in steps { take_step(edit team, edit plain, step) }
}

// Whatever has happened, giving each scene a new name leaves it in just the waivers that it was in.
fn expect_renaming_changes_no_waiver(team: Team, plain: Model) {
  for scene in Set.of(plain.listed().map(target => target.scene)) {
    _ = farm.replace(team, "scene", scene, "new-{scene}")
  }

  renamed = combinations(plain.listed()).map(it => Combination { ..it, scene: "new-{it.scene}" })
  _ = farm.report(team, plain.build + 1, renamed.map(it => (it, Level.slight.score)))
  for at, target in plain.listed() {
    expect farm.waivers(team, renamed[at]).sorted()
      == plain.waivers_for(target).map(waiver => waiver.id).sorted()
  }
}

test "the server agrees as the ways back cross what has recovered or is forgotten" (hops: [Hop; 12])
    with scenarios {
  set_time_limit(5m)
  ahead = [(true, 0), (true, 1), (false, 0), (false, 1)].map(((is_driver, from)) => {
    Declaration { is_driver, from, skips_one: false, card: 0 }
  })

  with_replacements(:only(:fog), ahead, (team, plain) => {
    for hop in hops {
      take_hop(edit team, edit plain, hop)
      expect_agreement(team, plain)
    }

    expect_renaming_changes_no_waiver(team, plain)
  })
}
