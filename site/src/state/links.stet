// Copies a link to the open stack-up, and opens one that someone has sent.
import browser { window }
import router
import widgets/toasts
import ../link_text
import ./bench

pub action copy_link() {
  skip if running

  address = "{window.origin}{router.url.cut('#').0}#{link_text.fragment_for(bench.current)}"
  if await Clipboard.write(address) {
    toasts.show("Copied a link that holds this whole stack-up.", kind: :success)
  } else {
    toasts.show("This browser wouldn't copy the link.", kind: :error)
  }
}

// A link's stack-up goes beside the saved ones, and never over one of them.
task follow_link_in_address {
  restart on router.fragment()

  if not link_text.is_stackup_link(router.fragment()) { return }
  if link_text.sheet_in(router.fragment()) is some(sheet) {
    await until not bench.is_loading
    bench.follow_link(sheet)

    // The link stays in the address until it's on disk, so a reload before then opens it again.
    await until not bench.is_saving_link
    toasts.show("Opened “{sheet.name()}” from the link.")
  } else {
    toasts.show(
      "That link is damaged or cut short, so it wasn't opened.",
      kind: :error,
      duration: 0s,
    )
  }

  // Otherwise a reload would bring back the link's version in place of any later edits.
  router.replace("#")
}
