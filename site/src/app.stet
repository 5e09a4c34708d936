import ./desk
import ./views/job_details { JobDetails }
import ./views/paper { Paper }
import ./views/places { Places }
import ./views/times { Estimate, Times }

view Page() {
  <main class="light">
    <Paper ply={:top} number={desk.form.number}>
      <JobDetails/>
      <Places/>
      <Times/>
      <Estimate/>
    </Paper>
  </main>
}
