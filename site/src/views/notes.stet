// What's written beside the hoop while its back is showing.
import ./residents { Census, Residents }

pub view BackNotes() {
  <h2>"The other village"</h2>
  <Census/>
  <Residents/>
}
