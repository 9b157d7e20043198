// A survey is one route, in one direction and one time band. Orders that name the same one share
// it, so that no leg has to be ridden again for a second order.
import json { Json }
import sql { Row }
import server/db { Tx }
import ./access
import ./bands { Band }

pub type Direction = outbound | inbound
pub Direction is Json
pub Direction is Row

// `stops` are the route's, in this direction.
pub data Survey { id: Int, route_id: Int, direction: Direction, band: Band, stops: List<Text> }
pub Survey is Row

fn all() -> sql.Rows<Survey> {
  """
    select survey.id, survey.route_id, survey.direction, survey.band,
      case when survey.direction = 'outbound' then route.outbound else route.inbound end as stops
    from {access.surveys()} join {access.routes()} on route.id = survey.route_id
    """
}

pub fn of_order(edit tx: Tx, order_id: Int) -> List<Survey> {
  named = all().where(
    "id in (select link.survey_id from {access.order_surveys()} link where link.order_id = {order_id})"
  )
  tx.all<Survey>("select * from {named} survey order by id")
}
