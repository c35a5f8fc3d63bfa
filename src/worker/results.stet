// Tells the scheduler how a job ended, and saves what that means for the requests.
part of worker

fn Worker.finish(edit self, ended: Ended) {
  claim before Scheduler.finish(_, drive, outcome, _, stint) {
    drive == ended.job.drive and outcome == ended.outcome and stint == ended.stint_at_failure
  }

  // A record goes only on the scheduler's verdict, and in a drain only if its file has been read.
  claim before Spool.land(_, request) {
    ended.outcome is :done
      and last Scheduler.finish returned verdicts
      and verdicts.has(:landed(request))
  }

  claim before Spool.report(_, request, _) {
    last Scheduler.finish returned verdicts and verdicts.has(:given_up(request))
  }

  claim if old @plan.is_draining { Spool.report never called }

  // A failure from before its drive's repair ends no request.
  claim before Spool.report(_, request, _) {
    last Spool.roster returned latest
      and last Scheduler.has_tries_left(_, judged) returned false
      and judged == latest.forgive(request)
  }

  verdicts = @plan.finish(ended.job.drive, ended.outcome, Clock.now(), ended.stint_at_failure)
  @count_strikes(ended)
  @log_outcome(ended)
  if ended.job.action is :read(request) and not verdicts.any(verdict => verdict is :landed(_)) {
    @records.discard_partial(request)
  }

  for verdict in verdicts {
    @record(@confirm(verdict)) catch spool.Cancelled(_) {
      // Its notice is followed before the next job.
      if verdict is :landed(request) { @records.discard_partial(request) }
    }
  }

  @review_holds_after(ended)
}

fn Worker.log_outcome(self, ended: Ended) {
  match ended.outcome {
    :done => {}
    :failed(reason) => log("{@describe(ended.job)} failed: {reason}")
    :unavailable(reason) => log("{@describe(ended.job)} is put off: {reason}")
    :called_off => log("{@describe(ended.job)} is called off")
  }
}

fn Worker.record(edit self, verdict: Verdict) {
  match verdict {
    :landed(request) => {
      if @records.land(request) {
        log("{request.name()} has landed")
      } else {
        // The next scan admits it afresh, and judges what's there.
        @records.discard_partial(request)
        log("{request.name()} was read, but its name in files/ has been taken")
      }

      @standings.swap_remove(request.name())
    }
    :try_again(request) => {
      @records.update_record(request)
      @review_obstacle(request)
    }
    :given_up(request) => {
      @report(request, "there are no more tries")
      @standings.swap_remove(request.name())
    }
  }
}

fn Worker.report(self, request: Request, conclusion: Str) {
  @records.report(request, conclusion)
  log("{request.name()} is reported: {conclusion}")
}
