// The two arms of the leukemia trial of Freireich et al. (1963), in weeks. Most textbooks of
// survival analysis work through it, so the right answers are known from outside this project.
import ./parts { Life }
import ./samples { lives }

pub fn treated() -> List<Life> {
  lives([6, 6, 6, 7, 10, 13, 16, 22, 23], [6, 9, 10, 11, 17, 19, 20, 25, 32, 32, 34, 35])
}

pub fn placebo() -> List<Life> {
  lives([1, 1, 2, 2, 3, 4, 4, 5, 5, 8, 8, 8, 8, 11, 11, 12, 12, 15, 17, 22, 23], [])
}
