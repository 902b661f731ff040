// The routes that announce a lottery and show it.
import error
import json { Json }
import server/http { Created, Reply, Request, Response, Staff }
import server/verbs { Verbs }
import ./plan { Plan }
import ./state { Lottery, database }

pub fn add_routes(edit router: http.Router<Text>) { router.write("POST /lotteries", announce) }

data LotteryView is Json { id: Text, plan: Plan }

fn announce(coordinator: Staff<Text>, request: Request, new_plan: Plan) -> Response {
  database.write(request, coordinator, (state, tx) => {
    error.check(tx.now < new_plan.deadline, "The deadline has to be in the future.")
    id = tx.new_id()
    state.lotteries.insert(id, Lottery { plan: new_plan })
    Created(LotteryView { id, plan: new_plan }).respond()
  })
}
