import ./desk
import ./views/job_details { JobDetails }
import ./views/paper { Paper }

view Page() {
  <main class="light">
    <Paper ply={:top} number={desk.form.number}><JobDetails/></Paper>
  </main>
}
