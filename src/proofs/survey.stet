// The terms in which a survey's stages tell each other what they've counted.
part of survey

// These are the study's trains, from number `first` on.
spec fn are_trains(trains: [Train], study: Study, first: Int) -> Bool {
  first + trains.size <= study.trials
    and every i, train in trains { is_train(train, study, first + i) }
}

proof fn all_are_complete(sweeps: [Sweep], study: Study) {
  require are_sound(sweeps, study), have_counted(sweeps, study, study.trials)

  claim every sweep in sweeps {
    every tally in sweep.tallies { tally.trials == study.trials }
  }

  prove every i in 0..sweeps.size {
    every course in 0..sweeps[i].tallies.size { sweeps[i].tallies[course].trials == study.trials }
  } by {
    prove every number in 0..study.trials {
      times_counted(sweeps[i].ledgers[course], number) == 1
    } by {
      prove counted(sweeps, TrialId { sweep: i, course, number }) == 1
    }

    ledger.size_of_complete(sweeps[i].ledgers[course], study.trials)
  }
}

spec fn Sector.has(self, trial: TrialId) -> Bool {
  trial.sweep == @sweep and @first <= trial.course < @first + @count
}

spec fn covering(sectors: [Sector], trial: TrialId) -> Int {
  sectors.count(sector => sector.has(trial))
}

// How many of the doubts are about this trial. `first` is the number of their train 0.
spec fn doubted(doubts: [Doubt], first: Int, trial: TrialId) -> Int {
  doubts.count(
    doubt => doubt.sweep == trial.sweep
      and doubt.course == trial.course
      and first + doubt.train == trial.number
  )
}

// What the sweeps say of themselves, apart from their results.
spec data Plan { knots: F64, run: Run }

spec fn plans(sweeps: [Sweep]) -> List<Plan> {
  sweeps.map(sweep => Plan { knots: sweep.knots, run: sweep.run })
}

spec fn Doubt.is_genuine(self, study: Study, trains: [Train], planned: [Plan]) -> Bool {
  @sweep < planned.size
    and @train < trains.size
    and @course < study.course_count()
    and is_verdict(
      @evidence,
      :doubtful(@last_step),
      study,
      trains[@train],
      planned[@sweep].knots,
      planned[@sweep].run,
      F64(study.course(@course)),
    )
}

spec fn Doubt.is_from(
  self,
  verdicts: [Verdict],
  evidence: [Evidence],
  sweep: Int,
  course: Int,
) -> Bool {
  @sweep == sweep
    and @course == course
    and @train < verdicts.size
    and identical(evidence.get(@train), @evidence)
    and verdicts[@train] == :doubtful(@last_step)
}

spec fn Doubt.ends_in(
  self,
  outcome: Outcome,
  study: Study,
  trains: [Train],
  planned: [Plan],
) -> Bool {
  @sweep < planned.size
    and @train < trains.size
    and lanes.is_outcome_of(
      outcome,
      study.ship,
      trains[@train],
      planned[@sweep].knots,
      F64(study.course(@course)),
      planned[@sweep].run,
      @last_step,
    )
}

spec fn is_sure(grades: [List<Grade?>], sector: Sector, first: Int, trial: TrialId) -> Bool {
  trial.sweep == sector.sweep
    and 0 <= trial.course - sector.first < grades.size
    and 0 <= trial.number - first < grades[trial.course - sector.first].size
    and grades[trial.course - sector.first][trial.number - first] is not none
}

// Each of the sector's trials is sure or in doubt, and never both, just as `screen` says.
spec fn Sketched.is_of(
  self,
  sector: Sector,
  study: Study,
  first: Int,
  trains: [Train],
  planned: [Plan],
) -> Bool {
  opaque

  sector.sweep < planned.size
    and sector.first + sector.count <= study.course_count()
    and @grades.size == sector.count
    and @evidence.size == sector.count
    and (every i, grades in @grades {
      are_verdicts(grades, @evidence[i], study, trains, planned[sector.sweep], sector.first + i)
    })
    and (every doubt in @doubts { doubt.is_genuine(study, trains, planned) })
    and every trial: TrialId {
      Int(is_sure(@grades, sector, first, trial)) + doubted(@doubts, first, trial)
        == Int(sector.has(trial) and first <= trial.number < first + trains.size)
    }
}

spec fn are_verdicts(
  grades: [Grade?],
  evidence: [Evidence],
  study: Study,
  trains: [Train],
  plan: Plan,
  course: Int,
) -> Bool {
  0 <= course < study.course_count()
    and grades.size == trains.size
    and evidence.size == trains.size
    and every i, found in grades {
      if found is some(grade) {
        is_verdict(
          evidence[i],
          :sure(grade),
          study,
          trains[i],
          plan.knots,
          plan.run,
          F64(study.course(course)),
        )
      }
    }
}

// The sweeps have counted one more trial, and are otherwise as they were.
spec fn have_added(sweeps: [Sweep], before: [Sweep], added: TrialId) -> Bool {
  identical(plans(sweeps), plans(before)) and every trial: TrialId {
    counted(sweeps, trial) == counted(before, trial) + Int(trial == added)
  }
}
