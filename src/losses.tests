import ./district { Garden }
import ./samples { noon, square, wall }
import ./shadow { Ray }
import ./site { Site }
import ./study { Study }

test "a loss that was saved with one share has it for both" {
  saved = LossV1 {
    garden: "lawn",
    name: "Lawn",
    owner: "olga",
    allowance: 20,
    existing_shade: 2_400,
    sunlight: 3_600,
    new_shade: 1_200,
  }

  lawn = Garden { name: "Lawn", owner: "olga", plots: [square], allowance: 20 }
  today = Site { rays: [Ray.of(noon)], gardens: [("lawn", lawn)], built: [wall(4)], approved: [] }
  expect Loss.upgrade(saved) == Study.of(today, [wall(6)]).losses[0]
}
