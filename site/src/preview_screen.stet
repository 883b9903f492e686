// The last look at an issue, and the button that publishes it.
import calls
import router
import widgets/dialog
import widgets/toasts
import ../../src/circulation
import ../../src/desk
import ../../src/digest { Contents }
import ../../src/publishing
import ./issue_view { IssueView }
import ./layout { Column }
import ./typing

view PreviewScreen() at "/desk/preview" in Column {
  live preview = await Server.publishing.preview()
  live next = await Server.desk.overview()
  live audience = await Server.circulation.audience()
  live unsaved = typing.obstacles(@next)

  <title>"Preview · The Follow-Up"</title>
  match @preview {
    :ready(contents) if not @unsaved.is_empty() => <Obstacles
      number={contents.number}
      obstacles={@unsaved}
    />
    :ready(contents) => {
      <PublishBar contents={contents}/>
      // This is below the button, so that a change in it doesn't move that.
      <p class="muted audience">
        "By email, {@audience.whole.with_noun("address", "addresses")} would get the whole issue, and {@audience.in_part.with_commas()} would get part of it."
      </p>
      <IssueView contents={contents} published={none}/>
    }
    :blocked(number, obstacles) => <Obstacles number={number} obstacles={@unsaved + obstacles}/>
  }
}

view Obstacles(number: Int, obstacles: List<Text>) {
  <h1>"No. {number} isn't ready to publish"</h1>
  <ul class="list obstacles">
    for i, obstacle in obstacles key i { <li>{obstacle}</li> }
  </ul>
  <p><a class="button primary" href="/desk">"Back to the desk"</a></p>
}

view PublishBar(contents: Contents) {
  live decision = calls.deciding_on(contents)
  var is_confirming = false

  // A task ends with its view, so the question goes if the issue stops being ready.
  task confirm {
    run while @is_confirming

    detail = "Anyone will be able to read it, and it can never be changed."
    if await dialog.confirm("Publish No. {contents.number}?", detail, accept: "Publish it") {
      publish()
    }

    @is_confirming = false
  }

  action publish() {
    skip if running

    number = contents.number
    await Server.publishing.publish(@decision.seen)
    toasts.show("No. {number} is published.", kind: :success)
    router.replace("/issues/{number}")
  }

  <div class="row">
    <a class="button" href="/desk">"Back to the desk"</a>
    <button class="primary end" disabled={publish.running} on.click={@is_confirming = true}>
      "Publish No. {contents.number}"
    </button>
  </div>
}
