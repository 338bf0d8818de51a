// Dancers drawn as dots, in one color for leads and another for follows.
import ../../share/parts { Choice }

pub view Dot(choice: Choice) { <span class="dot {choice.name}" aria-hidden="true"></span> }
