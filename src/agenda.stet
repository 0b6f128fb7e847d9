// Shares a projection's futures among the cores.
part of outlook

// What all the jobs of one projection have in common.
data Setup { village: Village, odds: Odds, plan: Plan } where village.is_within_limit()

spec fn Setup.world(self) -> World { World { village: @village, odds: @odds, seed: @plan.seed } }

data Job { first: u32, count: LaneCount }

// It has no outlook if one of the job's futures outgrew the limit.
type FinishedJob { setup: Frozen<Setup>, job: Job, outlook: Outlook? }
  claim (@outlook is none) == @setup.world().any_outgrows(@job.first, @job.count, @setup.plan.years)
  claim if @outlook is some(outlook) {
    outlook.sums_up(@setup.world(), @setup.plan, @job.first, @job.count)
  }

// Every sum is of whole numbers, so the jobs can end in any order.
type Agenda {
  setup: Frozen<Setup>,
  outlook: Outlook,
  taken: Size = 0,
  running: List<Job> = [],
  has_outgrown: Bool = false,
}
  claim @taken <= @setup.plan.futures and every job in @running { job.first + job.count <= @taken }
  claim if @has_outgrown {
    @setup.world().any_outgrows(0, @setup.plan.futures, @setup.plan.years)
  } else {
    is_accounted_for(@setup, @outlook, @taken, @running)
  }

// Each future that has been taken is either in a running job, or else in the outlook once.
spec fn is_accounted_for(setup: Setup, outlook: Outlook, taken: Int, running: [Job]) -> Bool {
  opaque
  (world, plan) = (setup.world(), setup.plan)
  outlook.is_for(setup.village, plan, taken - running.sum(job => job.count))
    and (every question: Question {
      if is_asked(question, setup.village, plan) {
        outlook.says(question)
            + running.sum(job => answer(question, world, plan, job.first, job.count))
          == answer(question, world, plan, 0, taken)
      }
    })
    and every future in 0..taken {
      not world.outgrows(future, plan.years)
        or any job in running { job.first <= future < job.first + job.count }
    }
}

pub fn project(village: Village, plan: Plan) -> Outlook {
  spec world = World { village, odds: Odds(village), seed: plan.seed }
  claim fails == world.any_outgrows(0, plan.futures, plan.years)
  claim if succeeds { result.sums_up(world, plan, 0, plan.futures) }

  project_on(cores.count(), village, plan)
}

fn project_on(core_count: Int, village: Village, plan: Plan) -> Outlook {
  require core_count > 0
  spec world = World { village, odds: Odds(village), seed: plan.seed }
  claim fails == world.any_outgrows(0, plan.futures, plan.years)
  claim if succeeds { result.sums_up(world, plan, 0, plan.futures) }

  setup = Frozen.of(Setup { village, odds: Odds(village), plan })
  size = job_size(plan.futures, core_count)
  agenda = parallel.work_through(
    Agenda(setup),
    // Any more would be queued, and still be run after a future has outgrown.
    at_once: core_count,
    next: (edit agenda) => agenda.take_job(size),
    run: (take job) => job.run(setup),
    finish: (edit agenda, take finished) => agenda.finish(finished),
  )

  agenda.into_outlook(setup)
}

type JobSize = LaneCount where it > 0

// Shares the futures evenly among the cores, in as few rounds of one batch each as will hold them.
fn job_size(futures: Futures, core_count: Int) -> JobSize {
  require core_count > 0

  rounds = Int(futures).ceil_div(core_count * lane_set.width)
  Int(futures).ceil_div(core_count * rounds).round_up(counted_lanes.row_size)
}

fn Agenda.new(setup: Frozen<Setup>) -> Agenda {
  Agenda { setup, outlook: Outlook(setup.village, setup.plan) }
}

fn Agenda.take_job(edit self, size: JobSize) -> Job? {
  claim (result is none) == (old @taken == @setup.plan.futures or @has_outgrown)
  claim @running == if result is some(job) { old @running + [job] } else { old @running }

  if @taken == @setup.plan.futures or @has_outgrown { return none }
  job = Job { first: u32(@taken), count: min(size, @setup.plan.futures - @taken) }
  proof job_is_taken(@setup, @outlook, @running, job)
  @taken += job.count
  @running.push(job)
  job
}

fn Job.run(self, setup: Frozen<Setup>) -> FinishedJob {
  claim result.job == self and result.setup == setup

  outlook = some(
    sum_up(setup.village, setup.odds, setup.plan, @first, u16(@count))
  ) catch Outgrown {} {
    none
  }

  FinishedJob { setup, job: self, outlook }
}

// A proof knows nothing of which values `work_through` passes on, so this and `into_outlook` check
// that each job comes back once, to the agenda that gave it out.
fn Agenda.finish(edit self, take finished: FinishedJob) {
  require finished.setup == @setup

  at = @running.find(finished.job) else panic("a job ended that wasn't running")
  spec was = self
  @running.remove(at)
  if finished.outlook is some(outlook) { @outlook.merge(outlook) } else { @has_outgrown = true }
  proof if not @has_outgrown { job_is_merged(was, finished, at, @outlook) }
}

fn Agenda.into_outlook(take self, setup: Frozen<Setup>) -> Outlook {
  require @setup == setup, @running.is_empty(), @has_outgrown or @taken == setup.plan.futures
  claim fails == setup.world().any_outgrows(0, setup.plan.futures, setup.plan.years)
  claim if succeeds {
    result.sums_up(setup.world(), setup.plan, 0, setup.plan.futures)
  }

  if @has_outgrown { fail Outgrown {} }
  @outlook
}
