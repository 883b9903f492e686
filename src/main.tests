// Scenes run the real main on a simulated network, disk and clock.
import server/scenarios { mail_relay_address, stored_rows }
import ./account { joined }  // so that stet eval has it

// Starts the server and runs a scene.
pub fn play(scene: fn()) {
  scenarios.run(main, settings: settings_with(relay: mail_relay_address("smtp")), scene)
}

pub fn settings_with(relay: Str) -> List<Text> {
  [
    "ADMIN_EMAIL=admin@example.com",
    "ADMIN_PASSWORD=a-password",
    "SMTP={relay}",
    "MAIL_FROM=app@example.com",
    "SITE_URL=https://app.example",
  ]
}

// Stet's own tables have the jobs, and keep each reply for a day in case its call is repeated.
pub fn is_saved(text: Str, in_stets_tables_too: Bool = true) -> Bool {
  rows = stored_rows().filter(row => in_stets_tables_too or not row.table.starts_with("kit_"))
  rows.any(row => row.key.contains(text) or row.value.contains(text))
}
