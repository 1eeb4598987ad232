// How time is drawn, wherever it appears.
import ../rules/account { Account }
import ../rules/project { Project }
import ../words

pub type Texture = productive | overhead | waiting | unused

fn minutes_in(account: Account, texture: Texture) -> Int {
  match texture {
    :productive => account.productive
    :overhead => account.overhead()
    :waiting => account.waiting
    :unused => account.unskilled + account.spare
  }
}

// A box that's divided among the textures in proportion to the account.
pub view Fill(account: Account, ...span) {
  <span class="fill" ...>
    for texture in Texture.all {
      minutes = minutes_in(account, texture)
      if minutes > 0 {
        <span class="texture-{texture.name}" style.flex-grow={minutes}></span>
      }
    }
  </span>
}

pub view Swatch(texture: Texture) {
  <span class="swatch texture-{texture.name}"></span>
}

pub view Tag(project: Project) {
  <span class="tag paint-{project.color.name}" aria-hidden="true">
    {words.initials(project.name)}
  </span>
}
