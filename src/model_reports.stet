// The reports on a model. Each is worked out from just the machines that the caller may see, so a
// customer's says nothing about anyone else's.
import json { Json }
import server/http { Request, SignedIn }
import server/verbs { Verbs }
import ./access
import ./analysis/followers { Link }
import ./learning { learn_links }
import ./names { Name }
import ./report_period { Asked }
import ./state { database }

pub fn add_routes(edit router: http.Router<Text>) {
  router.read("GET /models/:model/followers", list_followers)
}

data LinkReply {
  leader: Text,
  follower: Text,
  leader_floods: Int,
  after: Int,
  tied: Int,
  before: Int,
}

data FollowersReply is Json { from: Moment, to: Moment, links: List<LinkReply> }

fn list_followers(
  caller: SignedIn<Text>,
  request: Request,
  model: Name,
  asked: Asked,
) -> FollowersReply {
  period = asked.period(Clock.now())
  database.read(request, state => {
    machines = access.viewer_for(state, caller).machines_of(state, model)
    links = learn_links(state, machines, period).map(link => {
      Link { leader, follower, leader_floods, tally } = link
      LinkReply {
        leader,
        follower,
        leader_floods,
        after: tally.after,
        tied: tally.tied,
        before: tally.before,
      }
    })

    FollowersReply { from: Moment.from_ms(period.from), to: Moment.from_ms(period.to), links }
  })
}
