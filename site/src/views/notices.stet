// The page's toasts, with the notices of a link or a saved cluster that can't be read.
import router
import widgets/toasts
import ../linked_cluster
import ../own_cluster

pub view Notices() {
  task report_damaged_link {
    restart on router.fragment()

    if not linked_cluster.is_damaged { return }
    await show_notice(
      if own_cluster.is_standing_in {
        "That link is damaged."
      } else {
        "That link is damaged, so this is your own cluster."
      }
    )
  }

  // Dismissing this leaves the saved text alone, so it's said again at the next visit.
  task report_unreadable_save {
    run while own_cluster.is_standing_in and not linked_cluster.is_shown

    await show_notice("Your saved cluster couldn't be read, so this is an example.")
  }

  <toasts.ToastList/>
}

// A toast that's awaited goes when its task stops or restarts, so it can't outstay its cause.
fn show_notice(notice: Str) {
  _ = await toasts.show_with_button(notice, "OK", kind: :error, duration: 0s)
}
