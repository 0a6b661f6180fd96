# The jobs of photos.jobs, on twelve slots in four machines. One machine has a GPU.
schedulers 3
workers 3x3
workers 1x3 gpu

job import     at 0ms    4x400ms
job thumbnails at 10ms   8x50ms
job faces      at 40ms   3x120ms:gpu 3x60ms
job search     at 100ms  6x20ms
job resize     at 180ms  8x80ms
job captions   at 260ms  2x150ms:gpu
job feed       at 300ms  10x30ms
job export     at 380ms  5x100ms 200ms:gpu
