// Linking this into a caller refuses it the system's random bytes, as a daemon's sandbox may.
#include <errno.h>
#include <sys/types.h>

int getentropy(void *buffer, size_t size) {
  (void)buffer, (void)size;
  errno = EPERM;
  return -1;
}

ssize_t getrandom(void *buffer, size_t size, unsigned flags) {
  (void)flags;
  return getentropy(buffer, size);
}
