// One line of the orders, with its icon.
import icons { Drawing, Icon }

pub view Detail(icon: Drawing, children: view(), ...p) {
  <p class="detail" ...>
    <Icon name={icon}/>
    <span>children()</span>
  </p>
}
