// How long ago something happened.
import widgets/relative_time { RelativeTime }

// For the first minute RelativeTime says "now", which doesn't read as the past.
pub view Ago(at: Moment) {
  var is_recent = Clock.now() < at + 1m

  task age {
    restart on at

    left = at + 1m - Clock.now()
    @is_recent = left > 0s
    if @is_recent { await sleep(left) }
    @is_recent = false
  }

  if @is_recent {
    <time datetime="{at}">"just now"</time>
  } else {
    <RelativeTime at={at} is_past={true}/>
  }
}
