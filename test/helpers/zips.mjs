import { execFileSync } from "node:child_process"

const unzip = (...args) => execFileSync("unzip", args, { maxBuffer: Infinity })

// Throws if `unzip` finds anything wrong with it. `read` joins the files that a pattern matches.
export function openZip(file) {
  unzip("-tq", file)
  return {
    names: unzip("-Z1", file).toString().trim().split("\n"),
    read: pattern => unzip("-p", file, pattern),
  }
}
