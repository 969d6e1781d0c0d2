import ../saving

// Stet's own notice won't do, since it comes only for the first of several failed saves.
pub view Warning() {
  <div class="unsaved" role="alert">
    <span>"Your changes couldn't be saved on this device."</span>
    <button class="link" on.click={saving.dismiss_warning()}>"Dismiss"</button>
  </div>
}
