// The `sample` command.
part of main

fn write_sample(options: SampleOptions) {
  file =
    samples.file_of(if options.scenarios.is_empty() { Scenario.all } else { options.scenarios })
  io.save_new(options.out.path(), file)
}
