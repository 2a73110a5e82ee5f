// The imagery that a customer holds a license for.
import time
import ./scenes { Resolution, Scene }

// `scene` is an id, which needn't be among tonight's.
pub data Image { scene: Text, date: time.Date, resolution_m: Resolution, license: Text }

// The image has the scene's id, but another date or resolution.
pub spec fn Image.contradicts(self, scene: Scene) -> Bool {
  @scene == scene.id and (@date != scene.date or @resolution_m != scene.resolution_m)
}
