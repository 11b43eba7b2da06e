// Which voyages count as practice. This page marks one as it begins, but an older page didn't.
import ./verdict { Title }

// How much is known of a voyage. The title that it earns isn't saved, and takes the Board to find.
pub type Progress = at_sea | arrived | judged(earned: Title)

// `standing` is the title on record for its convoy. An unmarked voyage is taken for the sailing
// that earned that title, unless it can't have been.
pub fn counts(is_marked: Bool, standing: Title?, progress: Progress) -> Bool {
  // A mark is never overlooked, and a first sailing's verdict never calls it practice.
  claim if is_marked { result }
  claim if progress is :judged(earned) and (standing is none or standing == earned) {
    result == is_marked
  }

  title = standing else return is_marked
  is_marked or match progress {
    :at_sea => true
    :arrived => false
    :judged(earned) => earned != title
  }
}
