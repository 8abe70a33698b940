// Saved books that can't be read. Before the slot saves over such a text, it copies it to the key
// "farm.unread", or to "farm.unread.2" and so on. Nothing here changes or erases any of them.
import browser
import codec
import json { Json }
import sha256
import storage
import ./books

// The texts whose warnings she has dismissed, and the one that was in the slot at the last look.
// They're known by their digests, since there may be no room for another copy.
data Dismissed { digests: Set<Text> = Set(), in_slot: Text? = none }

Dismissed is Json

var in_slot: Text? = none
var set_aside: List<Text> = []
var outside_changes = 0

live dismissed = storage.slot("dismissed", Dismissed {}, area: :unsent)
live other_tabs = storage.watch("farm", on.outside_change: @outside_changes += 1)
live texts = Set.of(if @in_slot is some(text) { @set_aside + [text] } else { @set_aside }).keys()

fn digest_of(text: Str) -> Text { codec.hex(sha256.sha256(text)) }

task look_in_storage {
  restart on books.farm, books.is_unreadable, @outside_changes

  @in_slot = if books.is_unreadable { Storage.get(:unsent, "farm") } else { none }
  var copies = List<Text>()
  for key in Storage.keys(:unsent).filter(key => key.starts_with("farm.unread")) {
    copies.push(Storage.get(:unsent, key) else continue)
  }

  @set_aside = copies

  // If a dismissed text turns up in the slot afresh, it has taken the place of other books.
  latest = @in_slot.map(digest_of)
  if not @dismissed.value.digests.is_empty() and @dismissed.value.in_slot != latest {
    @dismissed.change(it => {
      it.in_slot = copy latest
      if latest is some(digest) { _ = it.digests.swap_remove(digest) }
    })
  }
}

fn dismiss(digest: Str) {
  latest = @in_slot.map(digest_of)
  @dismissed.change(it => {
    it.in_slot = copy latest
    _ = it.digests.add(digest)
  })
}

pub view UnreadableNotices() {
  for text in @texts { <UnreadableNotice text={text}/> }
}

view UnreadableNotice(text: Str) {
  live digest = digest_of(text)

  if @dismissed.value.digests.has(@digest) { return }
  <div class="notice warns" role="status">
    <p>
      if @in_slot == text and books.farm.is_sample {
        "The books saved in this browser couldn't be read, so this is the sample. "
      } else {
        "Books that were saved earlier in this browser couldn't be read. "
      }
      "Download them, so that someone can repair them. The Books menu opens a repaired file or a backup."
    </p>
    <button class="small" on.click={Files.download(File([text], "Unreadable books.json"))}>
      "Download them"
    </button>
    <button class="small" on.click={dismiss(@digest)}>"Dismiss this warning"</button>
  </div>
}
