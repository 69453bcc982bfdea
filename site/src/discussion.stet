// A question's comments, and the form for adding one.
import avatar { Avatar }
import ../../src/comments { Comment }
import ./parts { day_and_time }

pub view Discussion(id: Text, thread: [Comment]) {
  <div class="discussion stack">
    <h2>"Comments"</h2>
    for comment in thread {
      <article class="comment">
        <Avatar name={comment.event.by}/>
        <div>
          <strong>{comment.event.by}</strong>
          <small class="muted">{day_and_time(comment.event.at)}</small>
          <p class="written">{comment.text}</p>
        </div>
      </article>
    }
    <form
      key={id}
      on.submit={
        await Server.comments.add(id, form)
        form.reset()
      }
    >
      <div>
        <textarea
          name="text"
          rows="2"
          required
          aria-label="Comment"
          placeholder="Add a detail"
        ></textarea>
      </div>
      <div class="row">
        <button>"Add comment"</button>
        <small class="muted">"A comment isn't an answer, and doesn't move the deadline."</small>
      </div>
    </form>
  </div>
}
