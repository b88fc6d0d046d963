import icons { Icon }
import ../rules/conditions { Condition }

pub view ConditionIcon(condition: Condition) { <Icon name={drawing(condition)}/> }

table drawing(condition: Condition) -> icons.Drawing {
  :parking_lot      => icons.square_parking
  :side_streets     => icons.house
  :country_roads    => icons.trees
  :main_roads       => icons.signpost
  :downtown         => icons.building_2
  :highway          => icons.gauge
  :daylight         => icons.sun
  :darkness         => icons.moon
  :dry              => icons.droplet_off
  :rain             => icons.cloud_rain
  :fog              => icons.cloud_fog
  :snow             => icons.snowflake
  :light_traffic    => icons.car_front
  :heavy_traffic    => icons.truck
  :stops            => icons.octagon_pause
  :reversing        => icons.arrow_big_down
  :intersections    => icons.cross
  :bay_parking      => icons.columns_3
  :three_point_turn => icons.undo_2
  :lane_changes     => icons.shuffle
  :hill_start       => icons.triangle_right
  :roundabouts      => icons.refresh_ccw_dot
  :parallel_parking => icons.align_vertical_space_around
  :crossing_turns   => icons.corner_up_left
  :merging          => icons.merge
  :passing          => icons.chevrons_up
}
