import icons { Icon }
import ../state/commands { Command }
import ../state/inputs

pub view IconButton(command: Command) {
  <button
    class="clay icon"
    aria-label={command.label}
    data-tip={command.label}
    disabled={not commands.is_possible(command)}
    on.click={inputs.handle(:command(command))}
  >
    <Icon name={command.icon}/>
  </button>
}

pub view TextButton(command: Command, is_main: Bool = false) {
  <button
    class="clay"
    class.main={is_main}
    aria-label={command.label}
    disabled={not commands.is_possible(command)}
    on.click={inputs.handle(:command(command))}
  >
    <Icon name={command.icon}/>
    <span>{command.label}</span>
  </button>
}
