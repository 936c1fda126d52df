# Aging File Format Watch

An HTTP preservation store, which SPEC.md describes.

    stet build
    CURATOR_NAME=cora CURATOR_PASSWORD='a long password' tmp/main
