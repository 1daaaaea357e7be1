// The Go side of xml.stet. stet adds its types and a main function to this package.
package main

import (
	"bytes"
	"encoding/xml"
	"errors"
	"fmt"
	"io"
	"strings"
)

const schemaInstanceNamespace = "http://www.w3.org/2001/XMLSchema-instance"

// Parse reads tokens instead of calling xml.Unmarshal, which silently skips unknown elements and
// everything after the first root.
func Parse(document []byte, maxDepth Int) (Element, error) {
	decoder := xml.NewDecoder(bytes.NewReader(bytes.TrimPrefix(document, []byte("\uFEFF"))))
	decoder.CharsetReader = toUTF8

	var tree treeBuilder
	for {
		line, _ := decoder.InputPos()
		token, err := decoder.Token()
		if err == io.EOF {
			if tree.root == nil {
				return Element{}, Malformed{line, "there's no XML element"}
			}
			return *tree.root, nil
		}
		if err == nil {
			err = tree.add(token, line, maxDepth)
		}
		if err != nil {
			return Element{}, malformed(err, line)
		}
	}
}

type treeBuilder struct {
	open []Element // the elements that haven't ended yet, outermost first
	root *Element
}

func (tree *treeBuilder) add(token xml.Token, line, maxDepth Int) error {
	switch token := token.(type) {
	case xml.StartElement:
		if tree.root != nil {
			return errors.New("there's a second root element")
		}
		if len(tree.open) >= maxDepth {
			return fmt.Errorf("elements are nested more than %d deep", maxDepth)
		}
		attributes, err := attributesOf(token)
		if err != nil {
			return err
		}
		tree.open = append(tree.open, Element{Name: token.Name.Local, Line: line, Attributes: attributes})
	case xml.EndElement:
		last := len(tree.open) - 1
		element := tree.open[last]
		tree.open = tree.open[:last]
		if last == 0 {
			tree.root = &element
		} else {
			tree.open[last-1].Children = append(tree.open[last-1].Children, element)
		}
	case xml.CharData:
		if text := bytes.TrimLeft(token, " \t\r\n"); len(text) > 0 {
			blankLines := bytes.Count(token[:len(token)-len(text)], []byte("\n"))
			return Malformed{line + blankLines, "there's text outside a tag"}
		}
	case xml.Directive:
		// A DOCTYPE can give attributes default values, which the decoder wouldn't apply.
		return errors.New("a DOCTYPE isn't supported")
	}
	return nil
}

// attributesOf leaves out namespace declarations and schema hints. It refuses a repeated attribute,
// which the decoder allows.
func attributesOf(start xml.StartElement) ([]Attribute, error) {
	attributes := make([]Attribute, 0, len(start.Attr))
	seen := map[string]bool{}
	for _, attribute := range start.Attr {
		space, name := attribute.Name.Space, attribute.Name.Local
		if space == "xmlns" || name == "xmlns" || space == schemaInstanceNamespace {
			continue
		}
		if seen[name] {
			return nil, fmt.Errorf("<%s> has the attribute %s twice", start.Name.Local, name)
		}
		seen[name] = true
		attributes = append(attributes, Attribute{name, attribute.Value})
	}
	return attributes, nil
}

var errEncoding = errors.New("the encoding has to be UTF-8, US-ASCII or ISO-8859-1")

// toUTF8 is called for a document that declares an encoding other than UTF-8.
func toUTF8(encoding string, input io.Reader) (io.Reader, error) {
	switch strings.ToUpper(encoding) {
	case "US-ASCII":
		return input, nil
	case "ISO-8859-1":
		latin1, err := io.ReadAll(input)
		var text strings.Builder
		for _, codePoint := range latin1 {
			text.WriteRune(rune(codePoint))
		}
		return strings.NewReader(text.String()), err
	}
	return nil, errEncoding
}

func malformed(err error, line Int) Malformed {
	var located Malformed
	var syntax *xml.SyntaxError
	switch {
	case errors.As(err, &located):
		return located
	case errors.As(err, &syntax):
		// The decoder's message may quote bytes that aren't text.
		return Malformed{syntax.Line, strings.ToValidUTF8(syntax.Msg, "\uFFFD")}
	case errors.Is(err, errEncoding):
		return Malformed{line, errEncoding.Error()}
	}
	return Malformed{line, strings.ToValidUTF8(err.Error(), "\uFFFD")}
}
