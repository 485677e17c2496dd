// The reports on a model. Each is worked out from just the machines that the caller may see, so a
// customer's says nothing about anyone else's.
import json { Json }
import server/http { Request, SignedIn }
import server/verbs { Verbs }
import ./access
import ./analysis/followers { Link }
import ./analysis/nuisances { Nuisance, Reason }
import ./learning { find_nuisances, learn_links }
import ./names { Name }
import ./report_period { Asked }
import ./state { database }

pub fn add_routes(edit router: http.Router<Text>) {
  router.read("GET /models/:model/followers", list_followers)
  router.read("GET /models/:model/nuisances", list_nuisances)
}

data LinkReply {
  leader: Text,
  follower: Text,
  leader_floods: Int,
  after: Int,
  tied: Int,
  before: Int,
}

data FollowersReply is Json { from: Moment, to: Moment, links: List<LinkReply> }

fn list_followers(
  caller: SignedIn<Text>,
  request: Request,
  model: Name,
  asked: Asked,
) -> FollowersReply {
  period = asked.period(Clock.now())
  database.read(request, state => {
    machines = access.viewer_for(state, caller).machines_of(state, model)
    links = learn_links(state, machines, period).map(link => {
      Link { leader, follower, leader_floods, tally } = link
      LinkReply {
        leader,
        follower,
        leader_floods,
        after: tally.after,
        tied: tally.tied,
        before: tally.before,
      }
    })

    FollowersReply { from: Moment.from_ms(period.from), to: Moment.from_ms(period.to), links }
  })
}

data NuisanceReply {
  code: Text,
  reasons: List<Reason>,
  raises: Int,
  occurrences: Int,
  in_normal_production: Int,
  longest_standing_ms: Int,
  machines: List<Text>,
}

data NuisancesReply is Json { from: Moment, to: Moment, nuisances: List<NuisanceReply> }

fn nuisance_reply(nuisance: Nuisance) -> NuisanceReply {
  Nuisance { code, reasons, conduct } = nuisance
  NuisanceReply {
    code,
    reasons,
    raises: conduct.raises,
    occurrences: conduct.occurrences,
    in_normal_production: conduct.in_normal_production,
    longest_standing_ms: conduct.longest_standing_ms,
    machines: conduct.machines.keys(),
  }
}

fn list_nuisances(
  caller: SignedIn<Text>,
  request: Request,
  model: Name,
  asked: Asked,
) -> NuisancesReply {
  period = asked.period(Clock.now())
  database.read(request, state => {
    machines = access.viewer_for(state, caller).machines_of(state, model)
    nuisances = find_nuisances(state, machines, period).map(it => nuisance_reply(it))
    NuisancesReply { from: Moment.from_ms(period.from), to: Moment.from_ms(period.to), nuisances }
  })
}
