// What the person is holding, and what they're doing with it.
import ../tool { Tool }

pub var held = Tool.pour(:water)

pub fn pick_up(chosen: Tool) { @held = chosen }
