// The last look at an issue, and the button that publishes it.
import calls
import router
import widgets/dialog
import widgets/toasts
import ../../src/digest { Contents }
import ../../src/publishing
import ./issue_view { IssueView }
import ./layout { Column }

view PreviewScreen() at "/desk/preview" in Column {
  live preview = await Server.publishing.preview()

  <title>"Preview · The Follow-Up"</title>
  match @preview {
    :ready(contents) => {
      <PublishBar contents={contents}/>
      <IssueView contents={contents} published={none}/>
    }
    :blocked(number, obstacles) => <Obstacles number={number} obstacles={obstacles}/>
  }
}

view Obstacles(number: Int, obstacles: List<Text>) {
  <h1>"No. {number} isn't ready to publish"</h1>
  <ul class="list obstacles">
    for i, obstacle in obstacles key i { <li>{obstacle}</li> }
  </ul>
  <p><a class="button primary" href="/desk">"Back to the desk"</a></p>
}

view PublishBar(contents: Contents) {
  live decision = calls.deciding_on(contents)

  action publish() {
    skip if running

    number = contents.number
    detail = "Anyone will be able to read it, and it can never be changed."
    if await dialog.confirm("Publish No. {number}?", detail, accept: "Publish it") {
      await Server.publishing.publish(@decision.seen)
      toasts.show("No. {number} is published.", kind: :success)
      router.replace("/issues/{number}")
    }
  }

  <div class="row">
    <a class="button" href="/desk">"Back to the desk"</a>
    <button class="primary end" on.click={publish()}>"Publish No. {contents.number}"</button>
  </div>
}
