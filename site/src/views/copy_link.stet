// Sending a numbered tale to a friend.
import ../game
import ../links
import ../rules/volumes { Number }

pub view CopyLink() {
  if game.open_volume is :numbered(number) { <Copier key={number} number={number}/> }
}

view Copier(number: Number) {
  var notice = ""

  fn copy_link() {
    @notice = ""
    is_copied = await links.copy_link(number)
    @notice = if is_copied { "Link copied." } else { "The link couldn't be copied." }
  }

  <div class="copy-link">
    <button on.click={await copy_link()}>"Copy link"</button>
    <span role="status">{@notice}</span>
  </div>
}
