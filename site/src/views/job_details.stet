import ../desk
import ../rules/sheet { Job }
import ./paper { Part }

pub view JobDetails() {
  job = desk.form.job

  <Part title="The job">
    <div class="boxes">
      <Entry
        label="Customer"
        text={job.customer}
        on.write={save(Job { ..desk.form.job, customer: value })}
      />
      <Entry
        label="Address"
        text={job.address}
        on.write={save(Job { ..desk.form.job, address: value })}
      />
      <Entry
        label="Flue tested"
        text={job.flue}
        on.write={save(Job { ..desk.form.job, flue: value })}
      />
      <Entry label="Sweep" text={job.sweep} on.write={save(Job { ..desk.form.job, sweep: value })}/>
    </div>
  </Part>
}

fn save(job: Job) { desk.write(:set_job(job)) }

view Entry(label: Str, text: Text, on.write: Text) {
  <label>
    <span class="caption">{label}</span>
    <input autocomplete="off" value={text} on.input={on.write(value)}/>
  </label>
}
