// The steps of an application. Each is handled by the portal's service of the same name.
import json { Json }

pub type Step = identity | form | upload
pub Step is Json

pub data PerStep<T> { identity: T, form: T, upload: T }
pub PerStep<T: Json> is Json

pub fn per_step<T>(value_for: fn(Step) -> T) -> PerStep<T> {
  PerStep { identity: value_for(:identity), form: value_for(:form), upload: value_for(:upload) }
}

pub fn PerStep.at(self, step: Step) -> edit T {
  match step {
    :identity => @identity
    :form => @form
    :upload => @upload
  }
}
