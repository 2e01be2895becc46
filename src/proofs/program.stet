// Proves that the plan for a survey's tracker keeps the rules for the job that was surveyed.
part of program

spec fn is_survey_of(job: List<u8>, tracker: Tracker) -> Bool {
  plain_survey(job, tracker.request) returns found and found == tracker
}

proof fn plan_keeps_rules(tracker: Tracker) {
  require tracker.request.has_needed_feed()

  spec request = tracker.request
  claim every job: List<u8> {
    if is_survey_of(job, tracker) and restart.plan(tracker) fails refusal {
      rules.is_right_refusal(request, job, refusal)
    }
  } by {
    rules.can_plan(request, job, tracker)
  }

  claim every job: List<u8> {
    if is_survey_of(job, tracker) and restart.plan(tracker) returns planned {
      rules.is_met_by(request, job, planned.opening(), planned.line.offset)
        and (request.may_pass_pause
          or rules.is_after_pauses(job, planned.line.offset, request.reached))
    }
  } by {
    if tracker.entry(request.back) is some(entry) {
      rules.is_met(request, job, tracker, entry, restart.plan(tracker).opening())
    }
  }
}
