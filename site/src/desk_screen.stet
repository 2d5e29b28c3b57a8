// What a librarian sees beside the queue when no request is open.
import ./desk_layout { DeskLayout }

view DeskScreen() at "/desk" in DeskLayout {
  <title>"Request desk"</title>
  <p class="empty">"Open a request to see what they could finish."</p>
}
