// Tells the customer of each save that couldn't be opened. A toast wouldn't outlast a reload.
import ../memory
import ../rules/wording

pub view Notices() {
  for written in memory.unopened_codes {
    <div class="notice alert warning" role="alert">
      <div>
        <p>
          <strong>"Your saved bicycle couldn't be opened."</strong>
          " {wording.save_problem(written)}"
        </p>
        if written != "" { <p>"Its code was "<code>{written}</code>"."</p> }
      </div>
      <button class="small" on.click={memory.dismiss(written)}>"Dismiss"</button>
    </div>
  }
}
