import icons { Icon }
import ../rules/analysis { Finding }
import ../rules/plan { Run }
import ../session
import ../words/amounts { count, exact_time, loops, percent, processes, rows }
import ../words/explain { explain_estimate, explain_time }
import ../words/labels { children_label, role_label, tone, verdict_label }
import ./step_link { StepLink }

// The selected step, with the working behind each of its figures.
pub view Inspector() {
  finding = session.analysis.findings[session.selected]
  (step, last) = (finding.step, session.analysis.findings.size - 1)

  <section id="inspector" class="panel" aria-label="Selected step">
    <header>
      <hgroup id="inspector-title" aria-live="polite">
        <p>
          "Step {finding.at + 1} of {last + 1}"
          if role_label(step.role) is some(role) { " · {role}" }
        </p>
        <h2>{step.title}</h2>
      </hgroup>
      <button
        class="ghost icon small"
        aria-label="Previous step"
        disabled={finding.at == 0}
        on.click={session.move_selection(-1)}
      >
        <Icon name={icons.chevron_up}/>
      </button>
      <button
        class="ghost icon small"
        aria-label="Next step"
        disabled={finding.at == last}
        on.click={session.move_selection(1)}
      >
        <Icon name={icons.chevron_down}/>
      </button>
    </header>
    <RowWorking finding={finding}/>
    if session.analysis.report.is_timed and step.run is some(run) {
      <TimeWorking finding={finding} run={run}/>
    }
    if not step.details.is_empty() {
      <div class="part details">
        for i, detail in step.details key i { <p>{detail}</p> }
      </div>
    }
  </section>
}

view RowWorking(finding: Finding) {
  step = finding.step

  <div class="part row-working tone-{tone(finding.estimate.verdict).name}">
    <h3>"Rows " <span class="verdict">{verdict_label(finding.estimate)}</span></h3>
    <dl>
      if step.run is some(run) {
        <Sum
          label="Expected"
          working="{count(step.expected_per_loop)} × {loops(run.loops)}"
          total={count(step.expected_rows())}
        />
        <Sum
          label="Actual"
          working="{count(run.rows_per_loop)} × {loops(run.loops)}"
          total={count(step.actual_rows())}
        />
        if finding.discarded_rows > 0.0 {
          per_loop = session.analysis.report.discarded_per_loop(finding.at)
          <Sum
            label="Discarded"
            working="{count(per_loop)} × {loops(run.loops)}"
            total={count(finding.discarded_rows)}
          />
        }
      } else {
        <Sum label="Expected" working="per loop" total={count(step.expected_per_loop)}/>
      }
    </dl>
    <p>{explain_estimate(session.analysis, finding)}</p>
    <Related label="Comes from" steps={finding.trail.origins}/>
    <Related label="Spreads to" steps={finding.trail.heirs.reversed()}/>
  </div>
}

view TimeWorking(finding: Finding, run: Run) {
  plan = session.analysis.report.plan
  (children, subquery_times) = (plan.children[finding.at], finding.time.subquery_times())
  is_divided = session.analysis.is_divided(finding.at)

  <div class="part time-working tone-time">
    <h3>
      "Time "
      <span class="verdict">
        if finding.time.cost is :own(_) {
          "{percent(finding.time.share)} of all own time"
        } else {
          "doesn't add up"
        }
      </span>
    </h3>
    <dl>
      <Sum
        label={if is_divided { "Work" } else { "Total" }}
        working="{exact_time(run.time_per_loop)} × {loops(run.loops)}"
        total={exact_time(finding.step.work())}
      />
      if is_divided {
        <Sum
          label="Total"
          working="divided by {processes(finding.time.processes)}"
          total={exact_time(finding.time.total)}
        />
      }
      if children.any(child => not plan.steps[child].role.is_counted_elsewhere()) {
        <Sum
          label="Children"
          working={children_label(plan, finding.at) else ""}
          total={exact_time(finding.time.children_time)}
        />
      }
      for i, taken in subquery_times key i {
        <Sum
          label={role_label(plan.steps[taken.subquery].role) else panic("it's a subquery")}
          working="{if taken.is_left_over { "left over from" } else { "waited for" }} step {taken.subquery + 1}"
          total={exact_time(taken.time)}
        />
      }
      if not children.is_empty() or not subquery_times.is_empty() {
        match finding.time.cost {
          :own(time) => <Sum label="Own" total={exact_time(time)}/>
          :discrepancy(time) => <Sum label="Discrepancy" total={exact_time(time)}/>
        }
      }
    </dl>
    if explain_time(session.analysis, finding) is some(warning) { <p>{warning}</p> }
    if session.analysis.loop_driver(finding.at) is some(driver) {
      <p>
        "It ran so often because step {driver.at + 1} gave {rows(driver.step.actual_rows())}, "
        "where the planner expected {count(driver.step.expected_rows())}."
      </p>
    }
  </div>
}

view Sum(label: Str, total: Str, working: Str = "") {
  <div class="sum">
    <dt>{label}</dt><dd class="working">{working}</dd><dd class="total">{total}</dd>
  </div>
}

view Related(label: Str, steps: [Size]) {
  if steps.is_empty() { return }

  <div class="related">
    <span class="muted">{label}</span>
    <div class="links">
      for at in steps { <StepLink finding={session.analysis.findings[at]}/> }
    </div>
  </div>
}
