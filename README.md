# License Window Registry

An HTTP service that stores rights contracts and broadcasters' usage reports. SPEC.md describes it.
