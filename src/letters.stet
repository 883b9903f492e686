// The words of each mail to a reader. They're plain text, so nothing in them is taken for markup.
import ./subscribing { ShownTopic }

pub data Letter { subject: Text, text: Text }

// A browser doesn't send what follows the # to any server, so the code stays out of access logs.
// The link names its story, so that the page can offer it again once the request is forgotten.
pub fn confirmation(site_url: Href, wanted: ShownTopic, code: Str) -> Letter {
  link: Href = match wanted.topic {
    :every_issue => "{site_url}/confirm#{code}"
    :story(id) => "{site_url}/confirm?story={id}#{code}"
  }

  what = if wanted.headline is some(headline) {
    "The Follow-Up's follow-ups of “{headline}”"
  } else {
    "every issue of The Follow-Up"
  }

  Letter {
    subject: "Confirm your request to The Follow-Up",
    text: """
      {link}

      To get {what} by email, open that link and press Confirm. It works for 24 hours after you asked.

      If you didn't ask, ignore this email.

      """,
  }
}
