// WAV files on the disk, as a recorder would write them. Times are in milliseconds.
import { randomBytes } from "node:crypto"
import fs from "node:fs"

export const mono = { bits: 16, channels: 1, rate: 8000 }

export const bytesIn = ({ bits, channels, rate }, ms) => ms * rate / 1000 * channels * bits / 8

// It has `size` bytes of sound, which is silent but for each [time, bytes] of `sounds`. The silence
// takes no room on the disk.
export function writeWav(file, format, size, sounds) {
  const handle = fs.openSync(file, "w")
  fs.writeSync(handle, header(format, size))
  for (const [ms, bytes] of sounds) fs.writeSync(handle, bytes, 0, bytes.length, 44 + bytesIn(format, ms))
  fs.ftruncateSync(handle, 44 + size)
  fs.closeSync(handle)
  return { file, format }
}

export function writeNoise(file, format, ms) {
  const size = bytesIn(format, ms)
  return writeWav(file, format, size, [[0, randomBytes(size)]])
}

// A quarter of a second at 1,000 Hz.
export function beep(format) {
  const width = format.bits / 8, sound = Buffer.alloc(bytesIn(format, 250))
  for (let at = 0; at < sound.length; at += width) {
    const level = 0.1 * Math.sin(2 * Math.PI * 1000 * Math.floor(at / width / format.channels) / format.rate)
    if (width === 4) sound.writeFloatLE(level, at)
    else sound.writeIntLE(Math.round(level * 2 ** (format.bits - 1)), at, width)
  }

  return sound
}

// The samples of a file that was written here.
export function soundOf({ file, format }, from, to) {
  const sound = Buffer.alloc(bytesIn(format, to - from)), handle = fs.openSync(file)
  fs.readSync(handle, sound, 0, sound.length, 44 + bytesIn(format, from))
  fs.closeSync(handle)
  return sound
}

// Those samples as a WAV of their own.
export function clipOf(wav, from, to) {
  const sound = soundOf(wav, from, to)
  return Buffer.concat([header(wav.format, sound.length), sound])
}

// The plain header of a WAV with this many bytes of sound.
function header({ bits, channels, rate }, size) {
  const bytes = Buffer.from("RIFF....WAVEfmt ....................data....")
  bytes.writeUInt32LE(36 + size, 4)
  bytes.writeUInt32LE(16, 16)
  bytes.writeUInt16LE(bits === 32 ? 3 : 1, 20)
  bytes.writeUInt16LE(channels, 22)
  bytes.writeUInt32LE(rate, 24)
  bytes.writeUInt32LE(rate * channels * bits / 8, 28)
  bytes.writeUInt16LE(channels * bits / 8, 32)
  bytes.writeUInt16LE(bits, 34)
  bytes.writeUInt32LE(size, 40)
  return bytes
}
